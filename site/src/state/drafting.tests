import random
import test_tabs { BrowserTab, css, open_tab, wait }
import ../catalog/made_up
import ../rules/catalog_text/examples { harbor, misplaced, plain }
import ../views/steps { edit_catalog, escape_twice, paste_over, use_catalog, with_saved }
import ./source

with test_tabs

const not_searched = "This text isn't the one that's being searched."

fn append(tab: BrowserTab, text: Str) {
  tab.press_in("Catalog text", "ctrl+end")
  tab.paste("Catalog text", text)
}

test "a dialog that wasn't edited doesn't hide another tab's catalog, but edits are kept" {
  (is_edited, other) = (each(false, true), "family Other\ncomponent Go")
  tab = open_tab("/")
  edit_catalog(tab)
  if is_edited { append(tab, "// Mine") }
  use_catalog(open_tab("/"), other)
  wait(1s)
  escape_twice(tab)
  tab.click("Edit catalog")
  expect tab.value("Catalog text") == if is_edited { "{made_up.read().text}// Mine" } else { other }
  expect tab.is_visible(not_searched) == is_edited
}

test "edits that another tab has saved don't hide its next catalog" {
  (tab, other) = (open_tab("/"), open_tab("/"))
  edit_catalog(tab, plain)
  use_catalog(other, plain)
  wait(1s)
  escape_twice(tab)
  use_catalog(other, harbor)
  wait(1s)
  tab.click("Edit catalog")
  expect tab.value("Catalog text") == harbor
}

test "Mend it opens the saved text with its own edits, and not those to the made-up catalog" {
  (saved, line) = each(("family Mine\ncomponent Go\nstyle height:99", 3), (misplaced, 5))
  tab = with_saved(saved)
  expect tab.has_text(css(".notice"), "Your saved catalog can't be used")
  expect tab.has_text(css(".tally"), "118 permitted combinations")
  edit_catalog(tab)
  tab.press("enter")
  escape_twice(tab)
  tab.click("Mend it")
  expect tab.value("Catalog text") == saved
  expect tab.texts(css(".mistakes li")).map(it => Text(it.cut(':').0)) == ["Line {line}"]
  append(tab, "\n// Later")
  escape_twice(tab)
  tab.click("Mend it")
  expect tab.value("Catalog text") == "{saved}\n// Later"
}

test "edits that mend a saved text into the made-up catalog's are kept, since they aren't saved" {
  tab = with_saved("family Mine")
  tab.click("Mend it")
  paste_over(tab, made_up.read().text)
  escape_twice(tab)
  tab.click("Mend it")
  expect tab.value("Catalog text") == made_up.read().text
  expect tab.stored(:local, source.storage_key) == "family Mine"
}

test "the note that a text isn't being searched is about the text that the dialog opened with" {
  tab = open_tab("/")
  edit_catalog(tab, plain)
  expect not tab.is_visible(not_searched)
  escape_twice(tab)
  edit_catalog(tab, made_up.read().text)
  expect tab.is_visible(not_searched)
}

// What another tab may save. The last two can't be used.
const saves: List<Text> = [
  "family A\ncomponent Go",
  "family B\ncomponent Go",
  "family C",
  "family D",
]

fn is_unusable(saved: Str) -> Bool { not saved.contains("component") }

// The model keeps the comments that she has typed apart from the text that she typed them under.
test "the dialog only ever opens one whole text, with her own edits to it" {
  set_time_limit(120s)
  var rng = random.new(each(1, 2, 3))
  var saved = saves[rng.below(saves.size)], whole = "", typed = ""
  tab = with_saved(saved)
  tab.click("Catalog")
  for round in 0..12 {
    if is_unusable(saved) and rng.below(2) == 0 {
      tab.click("Mend it")
      if whole != saved { (whole, typed) = (saved, "") }
    } else {
      tab.click("Edit catalog")
      if typed.is_empty() {
        whole = if is_unusable(saved) { made_up.read().text } else { saved }
      }
    }

    expect tab.value("Catalog text") == whole + typed
    if rng.below(3) == 0 {
      append(tab, "\n// {round}")
      typed += "\n// {round}"
    }

    if rng.below(2) == 0 {
      saved = saves[rng.below(saves.size)]
      tab.store(:local, source.storage_key, saved)
      wait(1s)
    }

    expect tab.value("Catalog text") == whole + typed
    if rng.below(5) == 0 {
      tab.click("Cancel")
      typed = ""
    } else {
      escape_twice(tab)
    }
  }
}
