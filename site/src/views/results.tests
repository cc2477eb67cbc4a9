import test_tabs { css, open_tab, role, wait }
import ../catalog/made_up
import ../rules/links/link
import ../rules/matching/appearance
import ./steps { enter, finalists, lookalikes }

with test_tabs

test "the first design's closest results are ranked, with lookalikes folded in" {
  tab = open_tab("/")

  // The sample has 4px more padding and 2px more radius than Atlas's usual button.
  expect tab.texts(css(".result h3"))[0] == "Button primary medium rounded"
  expect tab.texts(css(".result .difference"))[0] == "4 points off in corners, size"

  // Button has 214 uses and DialogAction 48. The retired BtnCompat's 340 don't count.
  expect tab.texts(css(".result .uses"))[0] == "262 uses"
  expect tab.texts(css(".result .twins"))[0] == "+2 lookalikes"
}

test "results come a dozen at a time" {
  tab = open_tab("/")
  expect tab.count(css(".result")) == 12
  tab.click("Show more")
  expect tab.count(css(".result")) == 24
}

test "the verdict counts the overrides, down to none" {
  tab = open_tab("/")
  expect tab.texts(css(".verdict h2")) == ["You very nearly have this button."]
  expect tab.texts(css(".advice"))
    == ["Use Atlas's Button primary medium rounded. It matches exactly with 2 overrides."]
  tab.click("Delete")
  expect tab.texts(css(".verdict h2")) == ["You already have this button."]
  expect tab.texts(css(".advice"))
    == ["Use Atlas's DialogAction danger normal just as it is. It matches in every state."]
}

test "a closer button that's retired is ranked, but isn't recommended" {
  tab = open_tab("/")
  expect not tab.has_text(css(".verdict"), "looks closer")
  enter(tab, "Fill", "#337ab7")
  tab.type("Height", "34")
  tab.type("Side padding", "13")
  tab.type("Corner radius", "4")
  expect tab.texts(css(".result h3"))[0] == "Btn primary md"
  expect tab.texts(css(".result .uses"))[0] == "121 old uses"
  expect tab.is_visible("Btn primary md looks closer, but it's retired.")
  expect tab.has_text(css(".advice"), "Button primary small rounded")
}

test "no retired button leads its supported lookalike, even when the sample is that very button" {
  set_time_limit(120s)
  variants = made_up.read().variants
  tab = open_tab("/")
  var tried = 0
  for retired in variants.filter(it => it.is_retired()) {
    twins = variants.filter(it => {
      not it.is_retired() and appearance.of(it.look) == appearance.of(retired.look)
    })

    twin = twins.last() else continue
    tried += 1
    look = link.write_look(retired.look).replace("#", "%23")
    tab.visit("/?look={look}&pins={retired.id}~{twin.id}")
    lead = tab.texts(css(".result h3"))[0]
    expect twins.any(it => it.title() == lead)
    expect tab.texts(css(".result .difference"))[0] == "Looks the same"
    expect tab.texts(css(".advice button")) == [lead]
    expect finalists(tab) == [twin.title(), retired.title()]
    tab.click("Details of {lead}")
    expect lookalikes(tab).last() == retired.title()
  }

  // That's each BtnCompat but the small green one.
  expect tried == 10
}

test "use lifts a result over a slightly closer one, unless it only counts in ties" {
  tab = open_tab("/")

  // The small one is 16 points off with 85 uses, and the large one is 15 off with 38.
  (small, large) = ("Button primary small rounded", "Button primary large rounded")
  expect tab.texts(css(".result h3"))[3..5] == [small, large]
  tab.click("Only in ties")
  expect tab.texts(css(".result h3"))[3..5] == [large, small]
}

test "families can be turned off, even all of them" {
  tab = open_tab("/")
  expect tab.has_text(css(".tally"), "118 permitted combinations fold into")
  for family in ["Atlas", "Till", "Billboard", "Console"] { tab.click(role(:checkbox, family)) }
  expect tab.has_text(css(".tally"), "22 permitted combinations fold into 22 appearances.")
  expect tab.texts(css(".result h3"))[0] == "BtnCompat primary md"
  expect tab.is_visible("No supported button is being searched.")
  tab.click(role(:checkbox, "Bedrock"))
  expect tab.count(css(".result")) == 0
  tab.click("Search every family")
  expect tab.count(css(".result")) == 12 and tab.is_checked(role(:checkbox, "Till"))
}

test "the cards and the verdict draw the existing buttons, and not the sample" {
  tab = open_tab("/")
  expect tab.texts(css(".place"))[..3] == ["1", "2", "3"]
  cards = tab.bounding_boxes(css(".result .specimen"))
  expect cards[..5].map(box => box.height) == [40.0, 40.0, 40.0, 32.0, 48.0]
  [wanted, existing] = tab.bounding_boxes(css(".verdict .specimen")) else panic("there are two")
  expect (wanted.width - existing.width).round() == 8.0
}

test "a result's uses say what head start they earn" {
  tab = open_tab("/")
  uses = css(".result:first-of-type .uses")
  expect tab.attribute(uses, "data-tip")?.ends_with("head start of 4 points.") == true
  tab.click("A lot")
  expect tab.attribute(uses, "data-tip")?.ends_with("head start of 16 points.") == true
}

test "the keyboard can find a result's head start too" {
  tab = open_tab("/")
  tab.press_in("Details of Button primary medium rounded", "tab")
  wait(1s)
  expect tab.has_text(role(:tooltip), "head start of 4 points.")
}

test "corners that can't be seen cost nothing, but are still overridden and drawn" {
  tab = open_tab("/")
  tab.click("No fill")
  enter(tab, "Text color", "#2563eb")
  tab.type("Side padding", "16")
  tab.type("Corner radius", "20")
  expect tab.texts(css(".verdict h2")) == ["You already have this button."]
  expect tab.texts(css(".result h3"))[..3]
    == ["Button ghost medium rounded", "Button ghost small rounded", "Button ghost large rounded"]
  expect tab.texts(css(".result .difference"))[..3]
    == ["Looks the same", "12 points off in size, lettering", "15 points off in size, lettering"]
  expect tab.has_text(css(".tally"), "fold into 99 appearances.")

  tab.click("Compare states")
  expect tab.texts(css(".tray td:nth-child(3) li")) == ["Corner radius 6px → 20px"]
  hovered = [2, 3].map(column => {
    cell = ".tray tbody tr:nth-of-type(2) > :nth-child({column})"
    tab.attribute(css("{cell} .specimen"), "style") else panic("it has no style")
  })

  expect hovered[0].contains("border-radius: 20px") and hovered[1].contains("border-radius: 6px")
}

test "corners that a fill shows still cost points" {
  tab = open_tab("/")
  tab.type("Side padding", "16")
  tab.type("Corner radius", "20")
  place = tab.texts(css(".result h3")).find("Button primary medium rounded") else panic("it's gone")
  expect tab.texts(css(".result .difference"))[place] == "11 points off in corners"
}
