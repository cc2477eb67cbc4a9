import test_tabs { BrowserTab, css, open_tab }

with test_tabs

test "pasted CSS sets the sample in one step, and what's skipped is listed" {
  tab = open_tab("/")
  tab.click("Paste CSS")
  expect tab.is_disabled("Use it")
  tab.type("CSS", "background: #15803d; padding: 0 16px; border-radius: 6px; gap: 8px")
  expect tab.texts(css(".settings li"))
    == ["Fill #15803d", "Side padding 16px", "Corner radius 6px"]
  expect tab.is_visible("Left out: gap: 8px")
  tab.click("Use it")
  expect tab.texts(css(".result h3"))[0] == "PayButton primary medium flat"
  expect tab.texts(css(".verdict h2")) == ["You already have this button."]
  tab.click("Undo")
  expect tab.value("Fill") == "#2563eb" and tab.is_disabled("Undo")
}

test "canceling leaves the sample alone, and forgets the text" {
  tab = open_tab("/")
  tab.click("Paste CSS")
  tab.click("Try an example")
  expect tab.count(css(".settings li")) == 5
  tab.click("Cancel")
  expect tab.value("Fill") == "#2563eb"
  tab.click("Paste CSS")
  expect tab.value("CSS") == ""
}

const base = `.btn { background: #2563eb; color: white; height: 40px; padding: 0 16px; `
  + `border-radius: 6px }`

fn pasting(text: Str) -> BrowserTab {
  tab = open_tab("/")
  tab.click("Paste CSS")
  tab.type("CSS", text)
  tab
}

test "an icon's rule is left out, whether it comes after the button's or before" {
  icon = `.btn svg { height: 20px; color: #93c5fd }`
  tab = pasting(each("{base} {icon}", "{icon} {base}"))
  expect tab.texts(css(".skipped")) == ["Left out: height: 20px; color: #93c5fd"]
  tab.click("Use it")
  expect tab.texts(css(".advice"))
    == ["Use Atlas's Button primary medium rounded just as it is. It matches in every state."]
}
