import test_tabs { css, open_tab, role }
import ../rules/catalog_text/examples { harbor, plain }
import ./steps { use_catalog }

with test_tabs

test "the header and the verdict count the families of the catalog that's in use" {
  tab = open_tab("/?without=atlas~till~billboard~console")
  expect tab.texts(css(".bar p"))
    == ["You have five families of buttons. Adjust the sample before you add a sixth."]
  expect tab.is_visible("Turn on a family that's still supported, or search all five.")
  use_catalog(tab, harbor)
  tab.click(role(:checkbox, "Harbor"))
  expect tab.texts(css(".bar p"))
    == ["You have two families of buttons. Adjust the sample before you add a third."]
  expect tab.is_visible("Turn on a family that's still supported, or search both.")
}

test "a catalog that's all retired has no family to suggest" {
  tab = open_tab("/")
  use_catalog(tab, "family Attic\ncomponent Old retired")
  expect tab.texts(css(".verdict .words > *"))
    == ["No supported button is being searched.", "Every button in this catalog is retired."]
  expect tab.texts(css(".result h3")) == ["Old"]
}

test "nothing is said of a parent, an option or a description that isn't there" {
  tab = open_tab("/")
  use_catalog(tab, "{plain}family Empty")
  expect tab.count(css(".families label")) == 2 and tab.count(css(".filters [data-tip]")) == 0
  tab.click("Catalog")
  expect tab.texts(css(".entry .about > *")) == ["Bare", "1 of 1 combination permitted, 0 uses"]
  expect tab.texts(css(".family > p")) == ["This family offers no components."]
  tab.click("Details of Bare")
  expect tab.texts(css(".inspector .about")) == ["Plain"]
  expect tab.is_visible("It has no options to choose.")
}
