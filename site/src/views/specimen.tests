import test_tabs { css, open_tab }

with test_tabs

test "every property reaches the drawing" {
  look = "red~blue~44~21~7~2~lime~hard~mono~15~800~8~uppercase~black~teal~3~4~35~60"
  tab = open_tab("/?look={look}")
  at_rest = tab.attribute(css(".stage .specimen"), "style") else ""
  for declaration in [
    "background-color: rgb(255, 0, 0)", " color: rgb(0, 0, 255)", "height: 44px",
    "padding-inline: 21px", "border-radius: 7px", "border-width: 2px",
    "border-color: rgb(0, 255, 0)", "3px 3px 0px", "monospace", "font-size: 15px",
    "font-weight: 800", "letter-spacing: 0.08em", "text-transform: uppercase",
    "outline-width: 0px", "opacity: 1", "grayscale(0%)",
  ] {
    expect at_rest.contains("{declaration};")
  }

  tab.click("Other states")
  states =
    [1, 2, 3].map(n => tab.attribute(css(".stage :nth-of-type({n}) > .specimen"), "style") else "")
  expect states[0].contains("background-color: rgb(0, 0, 0);")
  expect ["outline-color: rgb(0, 128, 128);", "outline-width: 3px;", "outline-offset: 4px;"].all(
    it => states[1].contains(it)
  )
  expect states[2].contains("opacity: 0.35;") and states[2].contains("grayscale(60%);")
}

test "a long label doesn't push a button's edges out of its card" {
  tab = open_tab("/")
  tab.click("Campaign")
  tab.type("Label", "WWWWWWWWWWWWWWWWWWWWWWWW")
  card = tab.bounding_box(css(".result:first-of-type"))
  expect tab.bounding_box(css(".result:first-of-type .specimen")).width < card.width
}

test "lookalikes come out the same size, though one has a border and less padding" {
  tab = open_tab("/")
  tab.click("Details of Button primary medium rounded")
  existing = css(".figures figure:nth-of-type(2) .specimen")
  box = tab.bounding_box(existing)
  tab.click("Show BtnCompat primary md")
  other = tab.bounding_box(existing)
  expect (other.width, other.height) == (box.width, 40.0)
}
