import test_tabs { css, open_tab }
import ./rules/catalog_text/examples { option_line }
import ./views/steps { use_catalog }

with test_tabs

test "every screen fits a phone" {
  tab = open_tab("/")
  tab.resize(390, 800)
  for step in ["Campaign", "Other states", "Compare states", "Close tray", "Catalog"] {
    tab.click(step)
    expect not tab.overflows_horizontally(css("html"))
  }

  tab.click("Details of Cta pink poster jumbo caps")
  expect not tab.overflows_horizontally(css(".inspector"))
  for step in ["Close", "Edit catalog", "How to write it, and the 19 properties"] {
    tab.click(step)
  }

  expect not tab.overflows_horizontally(css(".catalog-dialog"))
}

test "long names and many values fit a phone too" {
  long = "VeryLongLegacyCheckoutButtonWithNoSpaces".repeat(3)
  tab = open_tab("/")
  tab.resize(390, 800)
  use_catalog(tab, """
    family {long} {long}
    component {long}Base base
    component {long} extends {long}Base
      {option_line(long, 30)}
      option size {long} small
      ban {long}=v0 size=small because {long}
    """)
  expect not tab.overflows_horizontally(css("html"))
  expect not tab.overflows_horizontally(css(".result"))
  tab.click(css(".advice button"))
  expect not tab.overflows_horizontally(css(".inspector"))
  for step in ["Close", "Catalog"] { tab.click(step) }
  expect not tab.overflows_horizontally(css("html"))
  expect not tab.overflows_horizontally(css(".entry"))
}

// The arrow keys reach the tabs. A family's tooltip is in plain sight in the catalog, and a
// thumbnail's is in the open tray.
const offered = ":is(button, input, select, textarea, [data-tip])"
  + ":not(:disabled, [role=tab], .filters label, .thumbnails *)"

test "one round of Tab reaches every control and tooltip, on every screen" {
  set_time_limit(120s)
  (opener, within, start) = each(
    ("Matches", "body", "Copy link"),
    ("Other states", "body", "Copy link"),
    ("Compare states", "body", "Copy link"),
    ("Catalog", "body", "Copy link"),
    ("Paste CSS", "dialog", "Cancel"),
    ("Details of Button primary medium pill", "dialog", "Close"),
  )
  tab = open_tab("/")
  tab.click(opener)
  tab.focus(start)
  wanted = tab.count(css("{within} {offered}"))
  var reached = 0
  for _ in 0..2 * wanted {
    tab.press("tab")
    reached += tab.count(css("{offered}:focus"))
    if tab.is_focused(start) { break }
  }

  expect (opener, reached) == (opener, wanted) and tab.is_focused(start)
}

test "random use never breaks the page" {
  set_time_limit(120s)
  open_tab("/").run_random_steps(80)
}
