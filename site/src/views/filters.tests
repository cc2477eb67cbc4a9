import test_tabs { css, open_tab, role }
import ./steps { answers, finalists, lookalikes, with_sample }

with test_tabs

const small = "Button primary small rounded"
const roomy = "ToolButton accent solid roomy"
const secondary = "Button secondary medium rounded"
const use_small = "Use Atlas's {small} just as it is. It matches in every state."
const use_roomy = "Use Console's {roomy}. It matches exactly with 2 overrides."

test "her family names a card that it shares, and doesn't change the other cards" {
  tab = open_tab("/")
  expect tab.texts(css(".home option"))
    == ["Any family", "Atlas", "Till", "Billboard", "Console", "Bedrock"]
  expect tab.value("I work in") == "" and tab.texts(css(".result h3"))[3] == small
  (cards, verdict) = (tab.texts(css(".result")), tab.texts(css(".verdict")))
  before = answers(tab)

  tab.type("I work in", "Console")
  expect tab.texts(css(".result h3"))[3] == roomy
  expect tab.texts(css(".result .difference strong"))[3] == "16 points off"
  expect tab.texts(css(".result:nth-of-type(4) .facts > *"))
    == ["Console", "85 uses", "+2 lookalikes"]
  after = tab.texts(css(".result"))
  expect after.size == 12 and after[..3] == cards[..3] and after[4..] == cards[4..]
  expect tab.texts(css(".verdict")) == verdict
  expect tab.is_disabled("Undo")

  tab.type("I work in", "Any family")
  expect answers(tab) == before
}

test "the verdict, the tray and the details follow the card, though it needs more overrides" {
  tab = with_sample(small)
  expect tab.texts(css(".advice")) == [use_small]
  tab.type("I work in", "Console")
  expect tab.texts(css(".advice")) == [use_roomy]
  expect tab.texts(css(".result h3"))[0] == roomy
  expect tab.texts(css(".result .difference"))[0] == "Looks the same"
  tab.click("Compare states")
  expect finalists(tab)[0] == roomy
  tab.click("Details of {roomy}")
  expect lookalikes(tab) == [roomy, small, "BtnCompat primary sm"]
  expect tab.texts(css(".inspector .overrides li"))
    == ["Ring offset 0px → 2px", "Disabled opacity 40% → 50%"]
}

test "the rest of the lookalikes keep their order" {
  pay = "PayButton secondary medium flat"
  tab = with_sample(secondary)
  tab.type("I work in", "Till")
  expect tab.texts(css(".advice")) == ["Use Till's {pay}. It matches exactly with 3 overrides."]
  tab.click("Details of {pay}")
  expect lookalikes(tab)
    == [pay, secondary, "DialogAction secondary normal", "BtnCompat default md"]
  expect tab.texts(css(".inspector .overrides li")) == [
    "Ring color #15803d → #2563eb",
    "Disabled opacity 60% → 50%",
    "Disabled grayscale 100% → 0%",
  ]
}

test "a family with no lookalikes, or only retired ones, changes no answer" {
  tab = with_sample(secondary)
  before = answers(tab)
  tab.type("I work in", each("Billboard", "Bedrock"))
  expect answers(tab) == before
  tab.click("Details of {secondary}")
  expect lookalikes(tab) == [
    secondary,
    "DialogAction secondary normal",
    "PayButton secondary medium flat",
    "BtnCompat default md",
  ]
}

test "pinned lookalikes stay pinned, with her family's first, even while it's off" {
  tab = open_tab("/")
  for step in ["Pin {small}", "Details of {small}", "Show {roomy}", "Pin {roomy}", "Close"] {
    tab.click(step)
  }

  tab.click("Compare states")
  expect finalists(tab) == [small, roomy]
  tab.type("I work in", "Console")
  expect finalists(tab) == [roomy, small]
  tab.click(role(:checkbox, "Console"))
  expect finalists(tab) == [roomy, small]
  tab.click("Details of {small}")
  expect lookalikes(tab) == [roomy, small, "BtnCompat primary sm"]
}

test "turning her family off doesn't change the choice" {
  tab = with_sample(small)
  tab.type("I work in", "Console")
  tab.click(role(:checkbox, "Console"))
  expect tab.value("I work in") == "Console" and tab.texts(css(".advice")) == [use_small]
  tab.click(role(:checkbox, "Console"))
  expect tab.texts(css(".advice")) == [use_roomy]
}

test "choosing a family doesn't turn it on, and isn't a step to undo" {
  tab = with_sample(small)
  tab.click(role(:checkbox, "Console"))
  tab.type("I work in", "Console")
  expect not tab.is_checked(role(:checkbox, "Console"))
  expect tab.texts(css(".advice")) == [use_small]
  tab.click("Undo")
  expect tab.value("Height") == "40" and tab.value("I work in") == "Console"
}
