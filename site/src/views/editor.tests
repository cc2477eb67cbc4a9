import test_tabs { BrowserTab, css, open_tab }
import ./steps { enter }

with test_tabs

fn best(tab: BrowserTab) -> Text {
  "{tab.texts(css(".result h3"))[0]}: {tab.texts(css(".result .difference"))[0]}"
}

test "the results follow the sample" {
  tab = open_tab("/")
  tab.type("Side padding", "16")
  expect best(tab) == "Button primary medium rounded: 2 points off in corners"
  enter(tab, "Corner radius as a number", "6")
  expect best(tab) == "Button primary medium rounded: Looks the same"
  enter(tab, "Fill", " 15803D ")
  expect tab.value("Fill") == "#15803d"
  expect best(tab) == "PayButton primary medium flat: Looks the same"
  tab.click("Uppercase")
  expect best(tab) == "PayButton primary medium flat: 10 points off in lettering"
}

test "an entry that a property can't take is turned down, with the reason" {
  tab = open_tab("/")
  enter(tab, "Height as a number", "500")
  expect tab.is_visible("Height goes from 20 to 64.") and tab.value("Height as a number") == "40"
  enter(tab, "Fill", "blurple")
  expect tab.is_visible("“blurple” isn't a color. Try #2563eb, teal or transparent.")
  expect tab.value("Fill") == "#2563eb" and tab.is_disabled("Undo")
}

test "a drag is one step to undo, and a change after an undo is another" {
  tab = open_tab("/")
  for height in 41..=44 { tab.type("Height", "{height}") }
  tab.click("Toolbar")
  tab.click("Undo")
  expect tab.value("Height") == "44" and tab.value("Label") == "Create account"
  tab.click("Undo")
  expect tab.value("Height") == "40" and tab.is_disabled("Undo")
  tab.click("Redo")
  tab.type("Height", "50")
  expect tab.is_disabled("Redo")
  tab.click("Undo")
  expect tab.value("Height") == "44"
}

test "a color that's taken away by mistake comes back with Undo" {
  tab = open_tab("/")
  enter(tab, "Fill", "#123456")
  tab.click("No fill")
  tab.click("Undo")
  expect tab.value("Fill") == "#123456"
}

type Edit = type_fill | pick_fill | no_fill | type_height | drag_height | choose_shadow

// `turn` makes each value a new one.
fn make(tab: BrowserTab, change: Edit, turn: Int) {
  match change {
    :type_fill => enter(tab, "Fill", "#11111{turn}")
    :pick_fill => for blue in ["00", "ff"] { tab.type("Fill picker", "#0{turn}22{blue}") }
    :no_fill => tab.click("No fill")
    :type_height => enter(tab, "Height as a number", "2{turn}")
    :drag_height => for height in [60, 50 + turn] { tab.type("Height", "{height}") }
    :choose_shadow => tab.click(["Soft", "Hard"][turn])
  }
}

fn shown(tab: BrowserTab) -> List<Text> {
  [tab.value("Fill"), tab.value("Height")] + tab.texts(css(".control [aria-pressed=true]"))
}

test "whichever two edits are made, Undo goes back to what the first one left" {
  set_time_limit(120s)
  (first, second) = (each(Edit.all), each(Edit.all))

  // A second drag just goes on with the first, and None can't be pressed twice.
  if first == second and first is :pick_fill | :drag_height | :no_fill { return }
  tab = open_tab("/")
  make(tab, first, 0)
  between = shown(tab)
  make(tab, second, 1)
  expect shown(tab) != between
  tab.click("Undo")
  expect shown(tab) == between
  tab.click("Undo")
  expect tab.is_disabled("Undo")
}

test "the hover fill follows the fill, stops when it's picked, and can follow again" {
  tab = open_tab("/")
  enter(tab, "Fill", "red")
  tab.click("Other states")
  expect tab.value("Hover fill") == "#db0000"
  enter(tab, "Hover fill", "black")
  tab.click("Follow the fill")
  expect tab.value("Hover fill") == "#db0000"
}

test "every button is previewed with the label, which is never blank" {
  tab = open_tab("/")
  tab.type("Label", "Go")
  expect tab.count(css(".specimen", text: "Go")) == tab.count(css(".specimen"))
  tab.type("Label", " ")
  expect tab.texts(css(".stage .specimen")) == ["Button"]
}

test "a color can be picked, or taken away" {
  tab = open_tab("/")
  tab.type("Text color picker", "#2563eb")
  tab.click("No fill")
  expect tab.value("Fill") == "transparent" and tab.is_disabled("No fill")
  expect best(tab) == "Button ghost medium rounded: 2 points off in size"
}
