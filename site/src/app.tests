import test_tabs { css, open_tab }

with test_tabs

test "every screen fits a phone" {
  tab = open_tab("/")
  tab.resize(390, 800)
  for step in ["Campaign", "Other states", "Compare states", "Close tray", "Catalog"] {
    tab.click(step)
    expect not tab.overflows_horizontally(css("html"))
  }

  tab.click("Details of Cta pink poster jumbo caps")
  expect not tab.overflows_horizontally(css(".inspector"))
}

test "random use never breaks the page" {
  set_time_limit(120s)
  open_tab("/").run_random_steps(80)
}
