import random
import test_tabs { BrowserTab, open_tab }
import ../rules/catalog_text/examples { harbor, plain }
import ./paste { example }
import ./steps { choose_file, edit_catalog, pasting, use_catalog }

with test_tabs

const shop = "family Shop\ncomponent Buy\nstyle fill:red"
const admin = "family Admin\ncomponent Save\nstyle fill:blue"

fn delete_last_line(tab: BrowserTab) {
  for key in ["ctrl+end", "shift+home", "backspace"] { tab.press_in("Catalog text", key) }
}

test "undo adds nothing of the old text to a file's, and still takes back later typing" {
  tab = open_tab("/")
  use_catalog(tab, shop)
  edit_catalog(tab)
  delete_last_line(tab)
  expect tab.value("Catalog text") == "family Shop\ncomponent Buy\n"
  choose_file(tab, admin)
  tab.click("Catalog text")
  tab.press("ctrl+z")
  expect tab.value("Catalog text") == admin

  for key in ["ctrl+end", "x"] { tab.press(key) }
  expect tab.value("Catalog text") == "{admin}x"
  tab.press("ctrl+z")
  expect tab.value("Catalog text") == admin and not tab.is_disabled("Use it")
}

test "undo adds nothing that was deleted to the example" {
  tab = pasting("color: red")
  for key in ["ctrl+a", "backspace"] { tab.press(key) }
  tab.click("Try an example")
  tab.press_in("CSS", "ctrl+z")
  expect tab.value("CSS") == example
}

test "the catalog's text takes the focus as its dialog opens, but not when a file replaces it" {
  tab = open_tab("/")
  edit_catalog(tab)
  expect tab.is_focused("Catalog text")
  tab.focus("Download")
  choose_file(tab, admin)
  expect tab.value("Catalog text") == admin and not tab.is_focused("Catalog text")
}

test "the paste's text takes the focus as its dialog opens, but not when the example replaces it" {
  tab = open_tab("/")
  for _ in 0..2 {
    tab.click("Paste CSS")
    expect tab.is_focused("CSS")
    tab.click("Try an example")
    expect tab.value("CSS") == example and not tab.is_focused("CSS")
    tab.click("Cancel")
  }
}

// Each ends with at most one change to the text.
const edits: List<Text> = [
  "x", "enter", "ctrl+end backspace", "ctrl+home delete", "ctrl+end shift+home backspace",
  "ctrl+home shift+down backspace", "ctrl+a backspace",
]

// Edits, undoes, redoes and replaces the text at random.
fn expect_whole_texts(tab: BrowserTab, field: Str, edit rng: random.Rng, replace: fn()) {
  var held = [tab.value(field)].list()
  for _ in 0..40 {
    match rng.below(6) {
      0 => {
        replace()
        held.clear()
      }
      1 | 2 => for key in edits[rng.below(edits.size)].words() { tab.press_in(field, key) }
      else => {
        tab.press_in(field, if rng.below(4) == 0 { "ctrl+shift+z" } else { "ctrl+z" })
        expect held.has(tab.value(field))
      }
    }

    held.push(tab.value(field))
  }

  for _ in held { tab.press_in(field, "ctrl+z") }
  expect tab.value(field) == held[0]
}

test "undo and redo only give texts that the catalog has had since the last file, back to that" {
  set_time_limit(120s)
  var rng = random.new(each(1, 2, 3))
  tab = open_tab("/")
  edit_catalog(tab)
  file = each(harbor, plain)
  expect_whole_texts(tab, "Catalog text", edit rng, () => choose_file(tab, file))
}

test "undo and redo only give texts that the paste has had since the example, back to that" {
  set_time_limit(120s)
  var rng = random.new(each(1, 2, 3))
  tab = open_tab("/")
  tab.click("Paste CSS")
  expect_whole_texts(tab, "CSS", edit rng, () => {
    for key in ["ctrl+a", "backspace"] { tab.press_in("CSS", key) }
    tab.click("Try an example")
  })
}
