// Steps that several of the page's tests take.
import test_tabs { BrowserTab, css }

pub fn enter(tab: BrowserTab, field: Str, text: Str) {
  tab.type(field, text)
  tab.press("enter")
}

pub fn answers(tab: BrowserTab) -> List<Text> {
  [".verdict", ".tally", ".filters [aria-pressed=true]", ".result", ".tray"].flat_map(
    part => tab.texts(css(part))
  )
}

pub fn edit_catalog(tab: BrowserTab, text: Str? = none) {
  tab.click("Catalog")
  tab.click("Edit catalog")
  if text is some(next) { paste_over(tab, next) }
}

pub fn paste_over(tab: BrowserTab, text: Str) {
  tab.type("Catalog text", "")
  tab.paste("Catalog text", text)
}

pub fn choose_file(tab: BrowserTab, bytes: [u8]) {
  tab.add_file("buttons.txt", "text/plain", bytes)
  tab.type(css(".catalog-dialog [type=file]"), "buttons.txt")
}

// It ends on the Matches tab.
pub fn use_catalog(tab: BrowserTab, text: Str) {
  edit_catalog(tab, text)
  tab.click("Use it")
  tab.click("Matches")
}
