import test_tabs { BrowserTab, css, open_tab }
import ./steps { finalists, use_catalog, with_sample }

with test_tabs

// The styles that a cell's button is drawn with, sorted since the browser's order varies. The
// table's second column is the sample, and the finalists follow.
fn drawn(tab: BrowserTab, row: Int, column: Int) -> List<Text> {
  cell = ".tray tbody tr:nth-of-type({row}) > :nth-child({column})"
  style = tab.attribute(css("{cell} .specimen"), "style") else panic("it has no style")
  style.split(';').list().map(declaration => Text(declaration.trim())).sorted()
}

test "the tray starts with the top three, and lists what each would need" {
  tab = open_tab("/")
  tab.click("Compare states")
  expect finalists(tab) == [
    "Button primary medium rounded",
    "DialogAction primary strong",
    "Button primary medium pill",
  ]
  expect tab.texts(css(".tray td:nth-child(4) li")) == [
    "Side padding 24px → 20px", "Corner radius 6px → 8px", "Font weight 700 → 600",
    "Ring width 3px → 2px", "Ring offset 0px → 2px",
  ]
  tab.click("Copy CSS for Button primary medium rounded")
  expect tab.copied()
    == ".adjusted-c75b0052d8 \{\n  padding-inline: 20px !important;\n  border-radius: 8px !important;\n}"
}

test "the top three can all be retired, though the verdict is a supported button" {
  tab = with_sample("Btn primary md")
  expect tab.texts(css(".advice"))
    == ["Use Atlas's Button primary small rounded. It matches exactly with 13 overrides."]
  expect tab.is_visible("Btn primary md looks closer, but it's retired.")
  expect finalists(tab) == ["Btn primary md", "Btn primary sm", "Btn primary lg"]
}

test "only the pinned buttons' own uses order the pins" {
  (button, tool, action) = (
    "Button primary medium rounded",
    "ToolButton accent solid roomy",
    "DialogAction primary strong",
  )
  tab = open_tab("/")
  tab.click("A lot")
  tab.type("I work in", "Console")
  expect finalists(tab) == [button, tool, action]
  for title in [button, tool, action] { tab.click("Pin {title}") }
  expect finalists(tab) == [button, action, tool]
}

test "each row draws its own state" {
  tab = open_tab("/")
  tab.click("Compare states")
  rows = [1, 2, 3, 4].map(row => drawn(tab, row, 4))
  expect rows.map(it => it.has("background-color: rgb(32, 85, 202)")) == [false, true, false, false]
  expect rows.map(it => it.has("outline-width: 3px")) == [false, false, true, false]
  expect rows.map(it => it.has("opacity: 0.5")) == [false, false, false, true]
}

test "with the overrides applied, each finalist is drawn just as the sample is" {
  tab = open_tab("/")
  tab.click(each("Sign-up", "Campaign", "Toolbar"))
  tab.click("Compare states")
  expect drawn(tab, 1, 3) != drawn(tab, 1, 2)
  tab.click("Apply the overrides")
  for row in 1..=4 {
    for column in 3..=5 { expect drawn(tab, row, column) == drawn(tab, row, 2) }
  }
}

test "pins replace the top three, outlast a filter, and stop at four" {
  tab = open_tab("/")
  names = [
    "Btn primary md",
    "ToolButton accent solid cozy",
    "Button primary small pill",
    "Button primary large pill",
  ]
  for name in names[..] + ["Button primary medium pill"] { tab.click("Pin {name}") }
  expect tab.is_visible("The tray holds 4 finalists. Unpin one first.")
  tab.click("Bedrock")
  tab.click("Compare states")
  expect finalists(tab) == [names[2], names[1], names[3], names[0]]
  tab.click("Pin Btn primary md")
  expect finalists(tab) == [names[2], names[1], names[3]]
  tab.click("Unpin all")
  expect finalists(tab)[0] == "Button primary medium rounded"
}

test "a component can have the name of one of the tray's own columns" {
  tab = open_tab("/")
  use_catalog(tab, """
    family Odd
    component title
      style height:40
    component sample
      style height:39
    component __proto__
      style height:38
    """)
  tab.click("Compare states")
  expect finalists(tab) == ["title", "sample", "__proto__"]
  expect tab.texts(css(".tray tbody td:first-child"))
    == ["At rest", "Hovered", "Focused", "Disabled", "Overrides"]
  expect tab.count(css(".tray .wanted")) == 4 and tab.count(css(".tray .finalist")) == 12
}
