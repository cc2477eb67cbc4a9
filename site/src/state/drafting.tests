import test_tabs { BrowserTab, open_tab, wait }
import ../catalog/made_up
import ../views/steps { edit_catalog, use_catalog }

with test_tabs

const not_searched = "This text isn't the one that's being searched."

fn append(tab: BrowserTab, text: Str) {
  tab.press_in("Catalog text", "ctrl+end")
  tab.paste("Catalog text", text)
}

fn escape_twice(tab: BrowserTab) {
  tab.press_in("Catalog text", "escape")
  tab.press("escape")
}

test "a dialog that wasn't edited doesn't hide another tab's catalog, but edits are kept" {
  (is_edited, other) = (each(false, true), "family Other\ncomponent Go")
  tab = open_tab("/")
  edit_catalog(tab)
  if is_edited { append(tab, "// Mine") }
  use_catalog(open_tab("/"), other)
  wait(1s)
  escape_twice(tab)
  tab.click("Edit catalog")
  expect tab.value("Catalog text") == if is_edited { "{made_up.read().text}// Mine" } else { other }
  expect tab.is_visible(not_searched) == is_edited
}
