import test_tabs { css, open_tab, role, wait }
import ../views/steps { answers }

with test_tabs

test "a reload keeps the sample and the pins" {
  tab = open_tab("/")
  tab.click("Pin Button primary medium pill")
  tab.click("Campaign")
  tab.type("Label", "50% off & more #1")
  wait(1s)
  tab.reload()
  expect tab.value("Label") == "50% off & more #1" and tab.value("Fill") == "#e11d74"
  expect tab.is_disabled("Undo")
  tab.click("Compare states")
  expect tab.texts(css(".tray .variant-name")) == ["Button primary medium pill"]
}

test "a link that's copied straight after a change has that change" {
  tab = open_tab("/")
  tab.type("Height", "52")
  tab.click("Copy link")
  friend = open_tab(tab.copied() else panic("nothing was copied"), browser: "friend")
  expect friend.value("Height") == "52"
}

test "a link can't pin a banned combination, or more than the tray holds" {
  tab = open_tab("/?pins=Button.ghost.small.pill~Btn.default.sm~Btn.default.sm~nonsense")
  tab.click("Compare states")
  expect tab.texts(css(".tray .variant-name")) == ["Btn default sm"]
  tab.visit("/?pins=Btn.default.sm~Btn.default.md~Btn.default.lg~Btn.primary.sm~Btn.primary.md")
  expect tab.has_text(css(".tray"), "4 of 4 pinned")
}

test "a family or a weight of use that a link has misspelled is passed over" {
  tab = open_tab("/?without=bedrock~nonsense&use=heaps")
  expect tab.has_text(css(".tally"), "96 permitted combinations")
  expect tab.texts(css(".filters [aria-pressed=true]")) == ["A little"]
}

test "a damaged link is explained" {
  tab = open_tab("/?look=red~blue")
  expect tab.is_visible("That link is damaged, so this is the first sample.")
  expect tab.value("Fill") == "#2563eb"
}

test "undoing everything takes the change out of the address too" {
  tab = open_tab("/")
  tab.type("Height", "52")
  wait(1s)
  tab.click("Undo")
  wait(1s)
  tab.reload()
  expect tab.value("Height") == "40"
}

test "a shared link recommends the same button, though a family was left out" {
  tab = open_tab("/")
  tab.click(role(:checkbox, "Atlas"))
  tab.click("Copy link")
  friend = open_tab(tab.copied() else panic("nothing was copied"), browser: "friend")
  expect friend.texts(css(".advice button")) == ["ToolButton accent solid roomy"]
}

test "after any of these steps, a reload and a shared link give the same answers" {
  set_time_limit(120s)
  steps: List<Text> = each(
    ["A lot"],
    ["Till", "Bedrock", "Only in ties"],
    ["Atlas", "Till", "Billboard", "Console", "Bedrock"],
    ["Pin Btn primary md", "Toolbar", "Console", "Soft"],
    ["Atlas", "A lot", "Atlas", "A little"],
  )
  tab = open_tab("/")
  for step in steps {
    tab.click(step)
    wait(1s)
  }

  before = answers(tab)
  tab.reload()
  expect answers(tab) == before
  tab.click("Copy link")
  friend = open_tab(tab.copied() else panic("nothing was copied"), browser: "friend")
  expect answers(friend) == before
}
