import test_tabs { BrowserTab, css, open_tab }
import ../rules/catalog_text/examples { option_line, plain }
import ./steps { finalists, lookalikes, use_catalog }

with test_tabs

fn inspecting(title: Str) -> BrowserTab {
  tab = open_tab("/")
  tab.click("Details of {title}")
  tab
}

test "a retired lookalike comes last, though it's the most used" {
  tab = inspecting("Button primary medium rounded")
  expect lookalikes(tab)
    == ["Button primary medium rounded", "DialogAction primary normal", "BtnCompat primary md"]
  expect tab.texts(css(".lookalikes .counts"))
    == ["214 uses · 2 overrides", "48 uses · 4 overrides", "340 uses · 7 overrides"]
  tab.click("Show BtnCompat primary md")
  expect tab.is_visible("BtnCompat is retired, so new code shouldn't use it.")
}

test "a banned combination can't be reached, and the page says why" {
  tab = inspecting("Button primary medium pill")
  expect tab.is_disabled("ghost")
  expect tab.texts(css(".objection")) == ["Not ghost: A ghost has no outline to round."]
  tab.click("rounded")
  tab.click("ghost")
  expect tab.texts(css(".inspector h2")) == ["Button ghost medium rounded"]
  expect tab.is_disabled("pill")
}

test "the code has the options and the overrides" {
  tab = inspecting("Button primary medium pill")
  expect tab.has_text(
    css(".inspector"),
    `<Button variant="primary" size="medium" shape="pill" class="adjusted-c75b0052d8">`,
  )
  expect tab.texts(css(".inspector .overrides li"))
    == ["Side padding 16px → 20px", "Corner radius 999px → 8px"]
  expect tab.has_text(css(".inspector"), "border-radius: 8px !important;")
}

test "a variant can become the sample, and that can be undone" {
  tab = inspecting("Button primary medium pill")
  tab.click("large")
  tab.click("Make this the sample")
  expect tab.count(css(".inspector")) == 0 and tab.value("Corner radius as a number") == "999"
  expect tab.has_text(css(".advice"), "Button primary large pill just as it is")
  tab.click("Undo")
  expect tab.value("Corner radius as a number") == "8"
}

test "a retired finalist follows its supported lookalike, whichever was pinned first" {
  tab = inspecting("Button primary medium rounded")
  for title in ["BtnCompat primary md", "DialogAction primary normal"] {
    tab.click("Show {title}")
    tab.click(css(".inspector .pin"))
  }

  tab.press("escape")
  expect finalists(tab) == ["DialogAction primary normal", "BtnCompat primary md"]
}

test "the origins show the rule that won, those that it beat, and the shared values" {
  tab = inspecting("Button primary medium rounded")
  tab.click("Show BtnCompat primary md")
  tab.click("Where its styles come from")
  (fill, height) = (".origins tbody tr:nth-of-type(1)", ".origins tbody tr:nth-of-type(3)")
  expect tab.texts(css("{fill} .winner")) == ["Btn kind=primary"]
  expect tab.texts(css("{fill} .through")) == ["$action → $blue-600"]
  expect tab.texts(css("{height} .value")) == ["40px"]
  expect tab.texts(css("{height} .winner")) == ["BtnCompat size=md"]
  expect tab.texts(css("{height} del")) == ["Btn size=md", "Pressable"]
  expect tab.count(css(".through", text: "a shade of the fill")) == 1
}

test "the last of many lookalikes can be scrolled to" {
  tab = open_tab("/")
  use_catalog(tab, "{plain}{option_line("a", 20)}{option_line("b", 10)}component Old retired")
  tab.click("Details of Bare v0 v0")
  tab.scroll_by(css(".lookalikes"), 0.0, 20_000.0)
  expect lookalikes(tab).last() == "Old"
}
