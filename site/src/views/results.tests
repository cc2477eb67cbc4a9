import test_tabs { css, open_tab }

with test_tabs

test "the first design's closest results are ranked, with lookalikes folded in" {
  tab = open_tab("/")

  // The sample has 4px more padding and 2px more radius than Atlas's usual button.
  expect tab.texts(css(".result h3"))[0] == "Button primary medium rounded"
  expect tab.texts(css(".result .difference"))[0] == "4 points off in corners, size"

  // Button has 214 uses and DialogAction 48. The retired BtnCompat's 340 don't count.
  expect tab.texts(css(".result .uses"))[0] == "262 uses"
  expect tab.texts(css(".result .twins"))[0] == "+2 lookalikes"
}

test "results come a dozen at a time" {
  tab = open_tab("/")
  expect tab.count(css(".result")) == 12
  tab.click("Show more")
  expect tab.count(css(".result")) == 24
}
