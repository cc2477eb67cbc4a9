import test_tabs { BrowserTab, css, open_tab }
import ./steps { pasting }

with test_tabs

test "pasted CSS sets the sample in one step, and what's skipped is listed" {
  tab = open_tab("/")
  tab.click("Paste CSS")
  expect tab.is_disabled("Use it")
  tab.type("CSS", "background: #15803d; padding: 0 16px; border-radius: 6px; gap: 8px")
  expect tab.texts(css(".settings li"))
    == ["Fill #15803d", "Side padding 16px", "Corner radius 6px"]
  expect tab.is_visible("Left out: gap: 8px")
  tab.click("Use it")
  expect tab.texts(css(".result h3"))[0] == "PayButton primary medium flat"
  expect tab.texts(css(".verdict h2")) == ["You already have this button."]
  tab.click("Undo")
  expect tab.value("Fill") == "#2563eb" and tab.is_disabled("Undo")
}

test "canceling leaves the sample alone, and forgets the text" {
  tab = open_tab("/")
  tab.click("Paste CSS")
  tab.click("Try an example")
  expect tab.count(css(".settings li")) == 5
  tab.click("Cancel")
  expect tab.value("Fill") == "#2563eb"
  tab.click("Paste CSS")
  expect tab.value("CSS") == ""
}

const base = `.btn { background: #2563eb; color: white; height: 40px; padding: 0 16px; `
  + `border-radius: 6px }`

test "an icon's rule is left out, whether it comes after the button's or before" {
  icon = `.btn svg { height: 20px; color: #93c5fd }`
  tab = pasting(each("{base} {icon}", "{icon} {base}"))
  expect tab.texts(css(".skipped")) == ["Left out: height: 20px; color: #93c5fd"]
  tab.click("Use it")
  expect tab.texts(css(".advice"))
    == ["Use Atlas's Button primary medium rounded just as it is. It matches in every state."]
}

test "a disabled class or attribute gives the disabled state, and leaves the button blue" {
  selector = each(".btn.disabled", ".btn.is-disabled", `.btn[aria-disabled="true"]`)
  tab = pasting("{base} {selector} \{ background: #d1d5db; opacity: .4 }")
  expect tab.texts(css(".skipped")) == ["Left out: background: #d1d5db"]
  tab.click("Use it")
  expect tab.value("Fill") == "#2563eb"
  expect tab.texts(css(".advice"))
    == ["Use Atlas's Button primary medium rounded. It matches exactly with 1 override."]
  tab.click("Other states")
  expect tab.value("Disabled opacity") == "40"
}

test "a rule for a hovered button that isn't disabled is for the hovered state" {
  tab = pasting(base + ` .btn:not([disabled]):hover { background: #1d4ed8; opacity: .9 }`)
  expect tab.texts(css(".skipped")) == ["Left out: opacity: .9"]
  tab.click("Use it")
  tab.click("Other states")
  expect tab.value("Hover fill") == "#1d4ed8" and tab.value("Disabled opacity") == "50"
}

test "a rule for focus by the mouse doesn't take away the keyboard's ring" {
  tab = pasting(
    base
      + ` .btn:focus { outline: 3px solid #2563eb }`
      + ` .btn:focus:not(:focus-visible) { outline: none }`
  )
  expect tab.texts(css(".skipped")) == ["Left out: outline: none"]
  tab.click("Use it")
  tab.click("Other states")
  expect tab.value("Ring width") == "3" and tab.value("Ring color") == "#2563eb"
}

test "a list of a button and its states gives the button at rest too" {
  tab = pasting(
    `.btn, .btn:hover, .btn:focus { background: #dc2626; color: white; padding: 0 16px; `
      + `border-radius: 6px }`
  )
  expect tab.texts(css(".settings li")) == [
    "Fill #dc2626", "Text color #ffffff", "Side padding 16px", "Corner radius 6px",
    "Hover fill #dc2626",
  ]
  expect tab.count(css(".paste .warning")) == 0
  tab.click("Use it")
  expect tab.texts(css(".verdict h2")) == ["You already have this button."]
  expect tab.texts(css(".advice"))
    == ["Use Atlas's Button danger medium rounded. It matches exactly with 2 overrides."]
  tab.click("Button danger medium rounded")
  expect tab.texts(css(".inspector .overrides li > span:first-child"))
    == ["Hover fill", "Ring color"]
}

test "a value that loses to another is listed as overruled" {
  tab = pasting(base + ` body { background: #eee; color: #fff; margin: 0 }`)
  expect tab.texts(css(".paste .warning"))
    == ["Overruled: background: #2563eb", "Left out: margin: 0"]
  tab.click("Use it")
  expect tab.value("Fill") == "#eeeeee"
}

test "the overruled line has each loser once, as written and in order, or else isn't there" {
  (pasted, settings, lines) = each<(Str, List<Text>, List<Text>)>(
    (
      "background: red !important; background: blue",
      ["Fill #ff0000"],
      ["Overruled: background: blue"],
    ),
    ("height: 30px; height: 44px; height: 30px", ["Height 30px"], ["Overruled: height: 44px"]),
    (
      "border: 1px solid red; border-color: blue",
      ["Border width 1px", "Border color #0000ff"],
      ["Overruled: border: 1px solid red"],
    ),
    (
      `.btn, .btn:hover { background: red } .btn:hover { background: blue }`,
      ["Fill #ff0000", "Hover fill #0000ff"],
      ["Overruled: background: red"],
    ),
    (
      "HEIGHT:44PX; color: Red !important; color: blue !important; height: 30px",
      ["Text color #0000ff", "Height 30px"],
      ["Overruled: HEIGHT:44PX; color: Red !important"],
    ),
    ("height: 32px; height: 2rem", ["Height 32px"], []),
    (
      "border: 2px solid red; border-style: none",
      ["Border width 0px", "Border color #ff0000"],
      ["Overruled: border: 2px solid red"],
    ),
    (
      "border-style: none; border: 2px solid red",
      ["Border width 2px", "Border color #ff0000"],
      ["Overruled: border-style: none"],
    ),
    (
      `.btn:focus { outline: 2px solid red; outline-style: none }`,
      ["Ring color #ff0000", "Ring width 0px"],
      ["Overruled: outline: 2px solid red"],
    ),
  )
  tab = pasting(pasted)
  expect tab.texts(css(".settings li")) == settings
  expect tab.texts(css(".paste .warning")) == lines
}

test "a // comment is skipped, and costs no rule or declaration" {
  tab = pasting("""
    // Primary button
    .btn \{ height: 44px; // it's red
      background: red; mask: url(https://a.example/b.svg); color: black }
    .btn svg \{ height: 20px }
    """)
  expect tab.texts(css(".settings li")) == ["Fill #ff0000", "Text color #000000", "Height 44px"]
  expect tab.texts(css(".paste .warning"))
    == ["Left out: mask: url(https://a.example/b.svg); height: 20px"]
}

test "pasted CSS can be used without a mouse" {
  tab = pasting("height: 44px")
  tab.press("tab")
  tab.press("tab")
  expect tab.is_focused("Use it")
  tab.press("enter")
  expect tab.value("Height") == "44"
}

test "a stray click outside the dialog doesn't lose the text" {
  tab = pasting(base)
  click_outside(tab)
  tab.click("Paste CSS")
  expect tab.value("CSS") == base
}

fn click_outside(tab: BrowserTab) {
  tab.point_at(css(".paste"), -20.0, 20.0)
  tab.pointer_down()
  tab.pointer_up()
}

type Exit = escape | outside | cancel | use_it

test "however the dialog is left, only its own buttons throw the text away" {
  exit = each(Exit.all)
  tab = pasting("height: 44px")
  match exit {
    :escape => tab.press("escape")
    :outside => click_outside(tab)
    :cancel => tab.click("Cancel")
    :use_it => tab.click("Use it")
  }

  expect tab.value("Height") == if exit == :use_it { "44" } else { "40" }
  tab.click("Catalog")
  tab.click("Paste CSS")
  expect tab.value("CSS") == if exit is :cancel | :use_it { "" } else { "height: 44px" }
}
