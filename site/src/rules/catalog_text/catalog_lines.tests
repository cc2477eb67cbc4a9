fn sketch(text: Str) -> List<Text> {
  var mistakes = List<Mistake>()
  components = divide(text, edit mistakes).components.map(component => {
    lines = component.lines.map(line => " {line.number}:{line.kind.name}").join("")
    "{component.family.name}/{component.heading.rest}{lines}"
  })

  components + mistakes.map(it => it.sentence())
}

test "indentation, blank lines and comments don't matter, however lines end" {
  ending = each("\n", "\r\n", "\r")
  lines = ["\u{feff}// A note", "  family A", "", "component B", "\t//about", "\u{a0} about\tit "]
  expect sketch(lines.join(ending)) == ["A/B 6:about"]
}

test "a component belongs to the family above it, and a line to that family's latest component" {
  expect sketch("family A\ncomponent X\nuses 1\nfamily B\nabout X\ncomponent Y\nstyle ink:red")
    == ["A/X 3:uses", "B/Y 7:style", "Line 5: “about” has no component above it."]
}

test "a family keeps its description as it was written, and its name's case" {
  var mistakes = List<Mistake>()
  expect divide("family kit  Old,  and // worn. \nfamily Kit", edit mistakes).families == [
    Family { place: 0, name: "kit", purpose: "Old,  and // worn." },
    Family { place: 1, name: "Kit" },
  ]
  expect mistakes.is_empty()
}

test "a line that has no place, or can't be read, is a mistake" {
  expect sketch("about it\ncomponent X\nfamily\nfamily Café\nfamily A\nfamily A\nStyle ink:red")
    == [
      "/X",
      "Line 1: “about” has no component above it.",
      "Line 2: “component” has no family above it.",
      "Line 3: “family” is unfinished. The line should be: family NAME [DESCRIPTION]",
      "Line 4: “Café” can't be read. Names and values have only ASCII letters, digits, - and _.",
      "Line 6: “A” is already a family.",
      "Line 7: “Style” can't be read. A line starts with family, component, about, option, ban, "
        + "shared, style or uses.",
    ]
}

// A line of no kind is one that can't be read.
fn lines_of(kinds: [LineKind?], prefix: Str) -> Text {
  var text = ""
  for at, kind in kinds { text.add("{kind?.name else "stray"} {prefix}{at}\n") }
  text
}

test "a family's lines leave what's above it alone, and have the mistakes of a first family's" (
  above: List<LineKind?>,
  below: List<LineKind?>,
) {
  (start, section) = (lines_of(above, "a"), "family Later\n{lines_of(below, "b")}")
  var apart = List<Mistake>(), together = List<Mistake>()
  earlier = divide(start, edit apart).components
  later = divide("\n".repeat(above.size) + section, edit apart).components
  components = divide(start + section, edit together).components
  expect components[..earlier.size] == earlier
  expect components[earlier.size..].map(it => it.lines) == later.map(it => it.lines)
  expect together == apart
}
