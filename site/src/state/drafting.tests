import test_tabs { BrowserTab, css, open_blank_tab, open_tab, wait }
import ../catalog/made_up
import ../views/steps { edit_catalog, use_catalog }
import ./source

with test_tabs

const not_searched = "This text isn't the one that's being searched."

fn append(tab: BrowserTab, text: Str) {
  tab.press_in("Catalog text", "ctrl+end")
  tab.paste("Catalog text", text)
}

fn escape_twice(tab: BrowserTab) {
  tab.press_in("Catalog text", "escape")
  tab.press("escape")
}

test "a dialog that wasn't edited doesn't hide another tab's catalog, but edits are kept" {
  (is_edited, other) = (each(false, true), "family Other\ncomponent Go")
  tab = open_tab("/")
  edit_catalog(tab)
  if is_edited { append(tab, "// Mine") }
  use_catalog(open_tab("/"), other)
  wait(1s)
  escape_twice(tab)
  tab.click("Edit catalog")
  expect tab.value("Catalog text") == if is_edited { "{made_up.read().text}// Mine" } else { other }
  expect tab.is_visible(not_searched) == is_edited
}

fn with_saved(text: Str) -> BrowserTab {
  tab = open_blank_tab()
  tab.store(:local, source.storage_key, text)
  tab.visit("/")
  tab
}

test "Mend it opens the saved text with its own edits, and not those to the made-up catalog" {
  saved = "family Mine\ncomponent Go\nstyle height:99"
  tab = with_saved(saved)
  expect tab.has_text(css(".notice"), "Your saved catalog can't be used")
  edit_catalog(tab)
  tab.press("enter")
  escape_twice(tab)
  tab.click("Mend it")
  expect tab.value("Catalog text") == saved
  append(tab, "\n// Later")
  escape_twice(tab)
  tab.click("Mend it")
  expect tab.value("Catalog text") == "{saved}\n// Later"
}
