// Steps that several of the page's tests take.
import test_tabs { BrowserTab, css }

pub fn enter(tab: BrowserTab, field: Str, text: Str) {
  tab.type(field, text)
  tab.press("enter")
}

pub fn answers(tab: BrowserTab) -> List<Text> {
  [".verdict", ".tally", ".filters [aria-pressed=true]", ".result", ".tray"].flat_map(
    part => tab.texts(css(part))
  )
}

pub fn edit_catalog(tab: BrowserTab, text: Str? = none) {
  tab.click("Catalog")
  tab.click("Edit catalog")
  if text is some(next) { paste_over(tab, next) }
}

pub fn paste_over(tab: BrowserTab, text: Str) {
  tab.type("Catalog text", "")
  tab.paste("Catalog text", text)
}

// It ends on the Matches tab.
pub fn use_catalog(tab: BrowserTab, text: Str) {
  edit_catalog(tab, text)
  tab.click("Use it")
  tab.click("Matches")
}
