// The code that the details and the tray give to copy.
import test_tabs { BrowserTab, css, open_tab, wait }
import ./steps { copied_code, enter, pasting }

with test_tabs

const sign_up_button = "Button primary medium rounded"

// The class in a variant's markup, which has to be the one that its CSS is for.
fn class_of(tab: BrowserTab, title: Str) -> Text? {
  tab.click("Details of {title}")
  pieces = tab.texts(css(".inspector pre"))
  tab.press("escape")
  class = pieces[0].cut_text(` class="`).1.map(rest => Text(rest.cut('"').0))
  expect pieces.get(1).map(sheet => Text(sheet.cut(' ').0)) == class.map(name => ".{name}")
  class
}

// How many overrides a variant's details list, and the CSS that they copy.
fn overrides_of(tab: BrowserTab, title: Str) -> (Int, Text) {
  tab.click("Details of {title}")
  (tab.count(css(".inspector .overrides li")), copied_code(tab, "CSS"))
}

test "a new fill, a new border and a ring's offset each bring what they need" {
  tab = pasting(
    `background: #0f766e; border-style: solid; border-width: 1px; &:focus { outline-offset: 0 }`
  )
  expect tab.texts(css(".paste .warning")) == ["Left out: border-style: solid"]
  for step in ["Use it", "Catalog"] { tab.click(step) }
  (count, sheet) = overrides_of(tab, sign_up_button)
  expect count == 7
  expect sheet == """
    .adjusted-42ff5bcaad \{
      background-color: #0f766e !important;
      padding-inline: 20px !important;
      border-radius: 8px !important;
      border: 1px solid #111827 !important;
    }

    .adjusted-42ff5bcaad:hover:not(:disabled) \{
      background-color: #0d655e !important;
    }

    .adjusted-42ff5bcaad:focus-visible \{
      outline: 2px solid #2563eb !important;
      outline-offset: 0px !important;
    }
    """
}

test "a button that has a border is given just the new width" {
  tab = open_tab("/")
  tab.click("Toolbar")
  tab.type("Border width", "2")
  (count, sheet) = overrides_of(tab, "ToolButton neutral outline cozy")
  expect count == 6 and sheet.starts_with(".adjusted-f225c45687 ")
  expect sheet.contains("border-width: 2px !important")
  expect not sheet.contains("border:") and not sheet.contains("border-color")
}

test "two designs' overrides have different classes" {
  tab = open_tab("/")
  first = class_of(tab, sign_up_button)
  tab.click("Toolbar")
  second = class_of(tab, "ToolButton neutral outline cozy")
  expect first is not none and second is not none and first != second
}

test "the class is the tray's too, and changes only with the overrides" {
  tab = open_tab("/")
  class = class_of(tab, sign_up_button) else panic("it has no class")
  tab.click("Compare states")
  tab.click("Copy CSS for {sign_up_button}")
  expect tab.copied()?.starts_with(".{class} \{") == true
  tab.click("Close tray")

  tab.type("Label", "Join")
  expect class_of(tab, sign_up_button) == class
  wait(1s)
  tab.reload()
  expect class_of(tab, sign_up_button) == class

  enter(tab, "Corner radius as a number", "9")
  expect class_of(tab, sign_up_button) is some(other) and other != class
  enter(tab, "Corner radius as a number", "8")
  expect class_of(tab, sign_up_button) == class
}

test "a button that needs no overrides has no class" {
  tab = open_tab("/")
  tab.click("Delete")
  tab.click("Catalog")
  expect class_of(tab, "DialogAction danger normal") is none
}
