import test_tabs { BrowserTab, css, open_tab, role, wait }
import ../catalog/made_up
import ../rules/catalog_text/examples { harbor }
import ../views/steps { answers, finalists, use_catalog }

with test_tabs

// A test's tab only opens what follows its site, so test/link.mjs opens a link as it's copied.
fn link_from(tab: BrowserTab) -> Text {
  tab.click("Copy link")
  expect tab.copied() == "https://page.test{tab.address()}"
  tab.address()
}

test "a reload keeps the sample and the pins" {
  tab = open_tab("/")
  tab.click("Pin Button primary medium pill")
  tab.click("Campaign")
  tab.type("Label", "50% off & more #1")
  wait(1s)
  tab.reload()
  expect tab.value("Label") == "50% off & more #1" and tab.value("Fill") == "#e11d74"
  expect tab.is_disabled("Undo")
  expect finalists(tab) == ["Button primary medium pill"]
}

test "a link that's copied straight after a change has that change" {
  tab = open_tab("/")
  tab.type("Height", "52")
  friend = open_tab(link_from(tab), browser: "friend")
  expect friend.value("Height") == "52"
}

test "a copied link is the whole address, with the sample, the family and the pins" {
  tab = open_tab("/")
  tab.type("Height", "48")
  tab.click("Pin Button primary small rounded")
  tab.type("I work in", "Console")
  friend = open_tab(link_from(tab), browser: "friend")
  expect friend.value("Height") == "48" and friend.value("I work in") == "Console"
  expect finalists(friend) == ["Button primary small rounded"]
}

test "a link can't pin a banned combination, or more than the tray holds" {
  tab = open_tab("/?pins=Button.ghost.small.pill~Btn.default.sm~Btn.default.sm~nonsense")
  expect finalists(tab) == ["Btn default sm"]
  tab.visit("/?pins=Btn.default.sm~Btn.default.md~Btn.default.lg~Btn.primary.sm~Btn.primary.md")
  expect tab.has_text(css(".tray"), "4 of 4 pinned")
}

test "a family or a weight of use that a link has misspelled is passed over" {
  tab = open_tab("/?without=bedrock~nonsense&use=heaps")
  expect tab.has_text(css(".tally"), "96 permitted combinations")
  expect tab.texts(css(".filters [aria-pressed=true]")) == ["A little"]
}

test "a damaged link is explained" {
  tab = open_tab("/?look=red~blue")
  expect tab.is_visible("That link is damaged, so this is the first sample.")
  expect tab.value("Fill") == "#2563eb"
}

test "undoing everything takes the change out of the address too" {
  tab = open_tab("/")
  tab.type("Height", "52")
  wait(1s)
  tab.click("Undo")
  wait(1s)
  tab.reload()
  expect tab.value("Height") == "40"
}

test "a shared link recommends the same button, though a family was turned off" {
  tab = open_tab("/")
  tab.click(role(:checkbox, "Atlas"))
  friend = open_tab(link_from(tab), browser: "friend")
  expect friend.texts(css(".advice button")) == ["ToolButton accent solid roomy"]
}

test "after any of these steps, a reload and a shared link give the same answers" {
  set_time_limit(120s)
  steps: List<Text> = each(
    ["A lot"],
    ["Till", "Bedrock", "Only in ties"],
    ["Atlas", "Till", "Billboard", "Console", "Bedrock"],
    ["Pin Btn primary md", "Toolbar", "Console", "Soft"],
    ["Atlas", "A lot", "Atlas", "A little"],
  )
  tab = open_tab("/")
  for step in steps {
    tab.click(step)
    wait(1s)
  }

  before = answers(tab)
  tab.reload()
  expect answers(tab) == before
  friend = open_tab(link_from(tab), browser: "friend")
  expect answers(friend) == before
}

const another_catalog = "This link was made with another catalog."

test "a link that's opened with another catalog restores what it can, and warns" {
  tab = open_tab("/")
  use_catalog(tab, harbor)
  for step in ["Toolbar", "Pin Action solid small"] { tab.click(step) }
  link = link_from(tab)
  for step in ["Catalog", "Back to the made-up catalog", "Forget mine"] { tab.click(step) }
  tab.visit(link)
  expect tab.is_visible(another_catalog) and tab.value("Label") == "Export"
  expect tab.is_visible("The top results, until you pin your own")
  expect tab.texts(css(".advice button")) == ["ToolButton neutral outline cozy"]

  use_catalog(tab, harbor)
  tab.visit(link)
  expect finalists(tab) == ["Action solid small"]
  expect not tab.is_visible(another_catalog)
}

test "a link keeps the pins and families that two catalogs share" {
  (tab, friend) = (open_tab("/"), open_tab("/", browser: "friend"))
  use_catalog(tab, "{harbor}\nfamily attic")
  use_catalog(friend, harbor.replace("Buy", "Pay") + "\nfamily attic")
  for step in ["Pin Action solid small", "Pin Buy solid small", "Attic"] { tab.click(step) }
  friend.visit(link_from(tab))
  expect friend.is_visible(another_catalog) and friend.has_text(css(".tray"), "1 of 4 pinned")
  expect friend.texts(css(".filters label:has(:checked)")) == ["Harbor", "attic"]
}

test "a link that names no catalog counts as the made-up catalog's" {
  link = "/?without=bedrock&pins=Chip.secondary.small.pill.idle"
  tab = open_tab("/")
  tab.click("Bedrock")
  expect link_from(tab).ends_with("&without=bedrock&use=a_little&pins=")
  text = made_up.read().text
  for (mine, is_another) in [
    ("// Mine.\n{text}", false),
    (text.replace("uses 9 ", "uses 8 "), true),
  ] {
    use_catalog(tab, mine)
    tab.visit(link)
    expect tab.is_visible(another_catalog) == is_another
    expect tab.has_text(css(".tally"), "96 permitted") and tab.has_text(css(".tray"), "1 of 4")
  }
}

test "a visit with no link has no warning, and nor has a reload straight after a new catalog" {
  tab = open_tab(each("/", "/?from=chat", "/?use=a_little", "/?use=a_lot"))
  use_catalog(tab, harbor)
  tab.reload()
  expect tab.is_visible("Harbor") and not tab.is_visible(another_catalog)
}

test "the family that she works in outlasts a reload, and goes with a link" {
  tab = open_tab("/")
  tab.type("I work in", "Console")
  wait(1s)
  tab.reload()
  friend = open_tab(link_from(tab), browser: "friend")
  for it in [tab, friend] {
    expect it.value("I work in") == "Console" and not it.is_visible(another_catalog)
    expect it.texts(css(".result h3"))[3] == "ToolButton accent solid roomy"
  }

  tab.type("I work in", "Any family")
  wait(1s)
  tab.reload()
  expect tab.value("I work in") == "" and not tab.address().contains("family")
}

test "a link with no choice of family, or one that the catalog lacks, opens with any family" {
  look = "%232563eb~%23ffffff~40~20~8~0~transparent~flat~sans~14~600~0~as_written"
    + "~%232055ca~%232563eb~2~2~50~0"
  link = "/?look={look}&label=Create%20account&without=&use=a_little&pins="
  tab = open_tab("/")
  expect link_from(tab).ends_with(link)
  tab.type("I work in", "Console")
  tab.visit(link + each("", "&family=", "&family=Harbor", "&family=console"))
  expect tab.texts(css(".home option:checked")) == ["Any family"] and tab.count(css(".toast")) == 0
  expect tab.texts(css(".result h3"))[3] == "Button primary small rounded"
}

test "a link keeps the rest of the search beside her family, in any catalog that has its name" {
  (tab, friend) = (open_tab("/"), open_tab("/", browser: "friend"))
  use_catalog(tab, "{harbor}\nfamily attic")
  use_catalog(friend, "family attic\n{harbor}")
  tab.type("Label", "50% off & more #1")
  tab.type("I work in", "attic")
  for step in ["Pin Action solid small", "attic"] { tab.click(step) }
  link = link_from(tab)
  for (it, is_another) in [(tab, false), (friend, true)] {
    it.visit(link)
    expect it.is_visible(another_catalog) == is_another
    expect it.value("I work in") == "attic" and not it.is_checked(role(:checkbox, "attic"))
    expect it.value("Label") == "50% off & more #1" and it.has_text(css(".tray"), "1 of 4 pinned")
  }
}

test "a link to her own catalog names it, and keeps its families' case" {
  tab = open_tab("/")
  use_catalog(tab, """
    family Shop
    component Buy
    style fill:#2563eb ink:#ffffff
    option size s m
    family Admin
    component Save
    """)
  expect tab.texts(css(".advice")) == ["Use Shop's Buy s. It matches exactly with 8 overrides."]
  expect tab.texts(css(".result .difference strong")) == ["24 points off", "133 points off"]
  tab.click("Pin Save")
  tab.click(role(:checkbox, "Shop"))
  tab.type("I work in", "Admin")
  expect link_from(tab).ends_with(
    "&label=Create%20account&without=Shop&use=a_little&pins=Save&catalog=67734ddad2b9&family=Admin"
  )
}

test "a link to the made-up catalog has the families that are off in its order, in lower case" {
  tab = open_tab("/")
  for family in ["Bedrock", "Till"] { tab.click(role(:checkbox, family)) }
  tab.type("I work in", "Till")
  expect link_from(tab).ends_with("&without=till~bedrock&use=a_little&pins=&family=Till")
}

test "any one part is enough to make a link, even if it's empty" {
  tab = open_tab("/")
  use_catalog(tab, harbor)
  for name in ["look", "label", "without", "use", "pins", "catalog", "family"] {
    tab.visit("/?{name}=")
    expect (name, tab.is_visible(another_catalog)) == (name, true)
  }
}

test "a link's label only counts beside a look that can be read" {
  tab = open_tab(each("/?label=Go", "/?look=red&label=Go"))
  expect tab.value("Label") == "Create account"
}

test "the address stays bare until something differs from a first visit" {
  tab = open_tab("/")
  for step in ["A lot", "A little"] { tab.click(step) }
  wait(1s)
  expect tab.address() == "/"
  tab.type("Label", "é ~&=+/?#%")
  wait(1s)
  expect tab.address()
    .ends_with("&label=%C3%A9%20~%26%3D%2B%2F%3F%23%25&without=&use=a_little&pins=")
}
