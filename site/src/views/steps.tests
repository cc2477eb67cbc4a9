// Steps that several of the page's tests take.
import test_tabs { BrowserTab }

pub fn enter(tab: BrowserTab, field: Str, text: Str) {
  tab.type(field, text)
  tab.press("enter")
}
