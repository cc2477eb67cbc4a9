import test_tabs { BrowserTab, css, open_tab, role, wait }
import ../rules/catalog_text/examples { harbor }
import ../views/steps { edit_catalog, finalists, use_catalog }

with test_tabs

const without_buy = harbor.replace("component Buy extends Action\n  shared brand:#15803d\n", "")

test "the pins that are still offered stay, and so does a family that's off, even after a reload" {
  tab = open_tab("/")
  use_catalog(tab, harbor)
  for step in ["Pin Action solid small", "Pin Buy solid small", "Attic"] { tab.click(step) }
  edited = without_buy.replace("corner:8", "corner:4")
  use_catalog(tab, edited)
  if each(false, true) { tab.reload() }
  expect tab.count(css(".toast, .notice")) == 0
  expect finalists(tab) == ["Action solid small"] and tab.has_text(css(".tray"), "1 of 4 pinned")
  expect tab.is_checked(role(:checkbox, "Harbor")) and not tab.is_checked(role(:checkbox, "Attic"))
  expect tab.texts(css(".result .difference strong"))[0] == "3 points off"
  expect tab.texts(css(".advice"))
    == ["Use Harbor's Action solid regular. It matches exactly with 1 override."]
  edit_catalog(tab)
  expect tab.value("Catalog text") == edited
}

test "the sample and the weight of use stay, and a pin or a family that has gone is forgotten" {
  tab = open_tab("/")
  use_catalog(tab, harbor)
  for step in ["Pin Buy solid small", "Attic", "A lot", "Toolbar"] { tab.click(step) }
  use_catalog(tab, without_buy.replace("Attic", "attic"))
  expect tab.value("Label") == "Export" and tab.is_checked(role(:checkbox, "attic"))
  expect tab.texts(css(".filters [aria-pressed=true]")) == ["A lot"]
  use_catalog(tab, harbor)
  expect not tab.has_text(css(".tray"), "pinned") and tab.is_checked(role(:checkbox, "Attic"))
}

test "a pin keeps its choices when the options change places" {
  (top, left) = ("option top on off\n", "option left on off\n")
  tab = open_tab("/")
  use_catalog(tab, "family Kit\ncomponent Go\n{top}{left}style top=on left=off height:40")
  tab.click("Pin Go on off")
  use_catalog(tab, "family Kit\ncomponent Go\n{left}{top}style top=on left=off height:40")
  expect finalists(tab) == ["Go off on"] and tab.has_text(css(".tray"), "1 of 4 pinned")
}

const shop_and_admin = """
  family Shop
  component Buy
    uses 50
  family Admin
  component Save extends Buy
    uses 1
  """

fn choice_and_cards(tab: BrowserTab) -> List<Text> {
  [".home option:checked", ".result h3", ".result .uses"].flat_map(part => tab.texts(css(part)))
}

test "the family that she works in stays until the catalog has none of that name" {
  is_reloaded = each(false, true)
  tab = open_tab("/")
  use_catalog(tab, shop_and_admin)
  expect choice_and_cards(tab) == ["Any family", "Buy", "51 uses"]
  tab.type("I work in", "Admin")
  expect choice_and_cards(tab) == ["Admin", "Save", "51 uses"]
  for (text, family, card) in [
    ("// A comment.\n{shop_and_admin}", "Admin", "Save"),
    (shop_and_admin.replace("Admin", "Staff"), "Any family", "Buy"),
    (shop_and_admin, "Any family", "Buy"),
  ] {
    use_catalog(tab, text)
    if is_reloaded { tab.reload() }
    expect choice_and_cards(tab) == [family, card, "51 uses"]
  }
}

test "her family is followed by its name when another tab moves it, or forgets the catalog" {
  (tab, other) = (open_tab("/"), open_tab("/"))
  use_catalog(tab, shop_and_admin)
  tab.type("I work in", "Admin")
  use_catalog(
    other,
    "family Admin Its own.\ncomponent Save\nfamily New\nfamily Shop\ncomponent Buy\nuses 9",
  )
  wait(1s)
  expect choice_and_cards(tab) == ["Admin", "Save", "9 uses"]
  expect choice_and_cards(other) == ["Any family", "Buy", "9 uses"]
  for step in ["Catalog", "Back to the made-up catalog", "Forget mine"] { other.click(step) }
  wait(1s)
  expect choice_and_cards(tab)[0] == "Any family"
}
