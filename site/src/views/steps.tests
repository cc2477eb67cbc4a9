// Steps that several of the page's tests take, and the lists that they read back.
import test_tabs { BrowserTab, css, open_blank_tab, open_tab }
import ../state/source

// A new tab in a browser that has this text saved as its catalog.
pub fn with_saved(text: Str) -> BrowserTab {
  tab = open_blank_tab()
  tab.store(:local, source.storage_key, text)
  tab.visit("/")
  tab
}

// A new tab whose sample is one of the made-up buttons.
pub fn with_sample(title: Str) -> BrowserTab {
  tab = open_tab("/")
  for step in ["Catalog", "Details of {title}", "Make this the sample", "Matches"] {
    tab.click(step)
  }

  tab
}

// A new tab with this text in its paste dialog.
pub fn pasting(text: Str) -> BrowserTab {
  tab = open_tab("/")
  tab.click("Paste CSS")
  tab.type("CSS", text)
  tab
}

pub fn enter(tab: BrowserTab, field: Str, text: Str) {
  tab.type(field, text)
  tab.press("enter")
}

pub fn answers(tab: BrowserTab) -> List<Text> {
  [".verdict", ".tally", ".filters [aria-pressed=true]", ".result", ".tray"].flat_map(
    part => tab.texts(css(part))
  )
}

// Only an open tray names them, so a closed one is opened for a moment.
pub fn finalists(tab: BrowserTab) -> List<Text> {
  is_closed = tab.is_visible("Compare states")
  if is_closed { tab.click("Compare states") }
  names = tab.texts(css(".tray .variant-name"))
  if is_closed { tab.click("Close tray") }
  names
}

// Those in the details that are open.
pub fn lookalikes(tab: BrowserTab) -> List<Text> { tab.texts(css(".lookalikes .variant-name")) }

// What the open details copy for "Markup" or "CSS". Reading it from the page would lose its
// spacing.
pub fn copied_code(tab: BrowserTab, title: Str) -> Text {
  tab.click(css(".topic > section > :has(pre[aria-label={title}]) button"))
  tab.copied() else panic("nothing was copied")
}

pub fn edit_catalog(tab: BrowserTab, text: Str? = none) {
  tab.click("Catalog")
  tab.click("Edit catalog")
  if text is some(next) { paste_over(tab, next) }
}

pub fn paste_over(tab: BrowserTab, text: Str) {
  tab.type("Catalog text", "")
  tab.paste("Catalog text", text)
}

// It closes the catalog's dialog, and sets any edits aside.
pub fn escape_twice(tab: BrowserTab) {
  tab.press_in("Catalog text", "escape")
  tab.press("escape")
}

pub fn choose_file(tab: BrowserTab, bytes: [u8]) {
  tab.add_file("buttons.txt", "text/plain", bytes)
  tab.type(css(".catalog-dialog [type=file]"), "buttons.txt")
}

// It ends on the Matches tab.
pub fn use_catalog(tab: BrowserTab, text: Str) {
  edit_catalog(tab, text)
  tab.click("Use it")
  tab.click("Matches")
}
