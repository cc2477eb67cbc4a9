import test_tabs { BrowserTab, css, open_tab, wait }
import ../rules/catalog_text/examples { harbor, plain }
import ../views/steps { edit_catalog, escape_twice, paste_over, use_catalog, with_saved }

with test_tabs

fn families(tab: BrowserTab) -> Text { tab.texts(css(".families label")).join(" ") }

const made_up_families = "Atlas Till Billboard Console Bedrock"

test "the browser keeps the text just as it was written" {
  text = "\n\t// “Notes” \\ \"and\" 🙂  \n{harbor}  \n\n"
  tab = open_tab("/")
  use_catalog(tab, text)
  tab.reload()
  expect families(tab) == "Harbor Attic" and tab.count(css(".notice")) == 0
  edit_catalog(tab)
  expect tab.value("Catalog text") == text
}

test "a text that's refused or canceled isn't saved" {
  tab = open_tab("/")
  use_catalog(tab, harbor)
  edit_catalog(tab, each("family Only", plain))
  tab.click("Cancel")
  expect tab.stored(:local, storage_key) == harbor
}

test "going back asks first, and then forgets the text" {
  tab = open_tab("/")
  tab.click("Catalog")
  expect not tab.is_visible("Back to the made-up catalog")
  use_catalog(tab, harbor)
  for (answer, expected) in [("Cancel", "Harbor Attic"), ("Forget mine", made_up_families)] {
    tab.click("Catalog")
    tab.click("Back to the made-up catalog")
    tab.click(answer)
    tab.click("Matches")
    expect families(tab) == expected
    tab.reload()
    expect families(tab) == expected
  }

  expect tab.stored(:local, storage_key) is none
}

test "a catalog that can't be saved is searched, and the page says so until one is" {
  tab = open_tab("/")
  tab.set_storage_full(true)
  use_catalog(tab, harbor)
  expect families(tab) == "Harbor Attic"
  expect tab.has_text(css(".notice"), "This browser couldn't save your catalog")
  tab.set_storage_full(false)
  use_catalog(tab, harbor)
  expect tab.count(css(".notice")) == 0 and tab.stored(:local, storage_key) == harbor
}

test "a saved text that has become unusable is warned of, and can be mended" {
  broken = each(harbor.replace("height:32", "height:70"), "")
  tab = with_saved(broken)
  expect families(tab) == made_up_families and tab.stored(:local, storage_key) == broken
  expect tab.has_text(css(".notice"), "Your saved catalog can't be used")
  tab.click("Mend it")
  expect tab.value("Catalog text") == broken and tab.is_disabled("Use it")
  paste_over(tab, harbor)
  escape_twice(tab)
  tab.click("Mend it")
  tab.click("Use it")
  expect families(tab) == "Harbor Attic" and tab.count(css(".notice")) == 0
}

test "other tabs follow a change of catalog, and keep what's being typed in them" {
  (first, second, third) = (open_tab("/"), open_tab("/"), open_tab("/"))
  second.click("Pin Button primary medium pill")
  second.click("Details of Button primary medium pill")
  edit_catalog(third, plain)
  use_catalog(first, harbor)
  wait(1s)
  expect families(second) == "Harbor Attic" and second.count(css(".inspector")) == 0
  expect second.is_visible("The top results, until you pin your own")
  expect third.value("Catalog text") == plain
  third.click("Use it")
  wait(1s)
  expect families(first) == "Plain" and families(second) == "Plain"
}

test "another tab's save doesn't replace a catalog that couldn't be saved" {
  tab = open_tab("/")
  tab.set_storage_full(true)
  use_catalog(tab, harbor)
  tab.set_storage_full(false)
  use_catalog(open_tab("/"), plain)
  wait(1s)
  expect families(tab) == "Harbor Attic"
}
