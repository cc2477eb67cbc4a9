import ./catalog_lines

// The last component, and every mistake. Line 1 is the first of `lines`.
fn defined(lines: [Str]) -> (Definition, List<Text>) {
  var mistakes = List<Mistake>(), scope = Scope {}
  for it in catalog_lines.divide("family Kit\n{lines.join("\n")}", edit mistakes).components {
    _ = read(it, edit scope, edit mistakes)
  }

  sentences = mistakes.map(it => Mistake { ..it, line: it.line.map(line => line - 1) }.sentence())
  (scope.earlier.value_at(scope.earlier.size - 1), sentences)
}

fn mistakes_in(lines: [Str]) -> List<Text> { defined(lines).1 }

test "a component's lines can be in any order" {
  (definition, mistakes) = defined([
    "component Go retired",
    "uses 50000 size=s tone=loud",
    "about It goes.",
    "style size=s height:20 fill:$brand",
    "ban tone=quiet because  Nobody  would see it, because it's quiet.",
    "shared brand:red",
    "option tone loud quiet",
    "about And stops.",
    "option size s",
  ])
  go = definition.component.value
  expect mistakes.is_empty() and go.status == :retired and go.about == "It goes. And stops."
  [only] = go.options.permitted() else panic("there's one")
  expect go.uses_of(only) == 50_000 and go.styles.look(only).height == 20
  expect go.options.bans[0].reason == "Nobody  would see it, because it's quiet."
}

test "uses, about, retired and base aren't inherited, and an option's values are replaced" {
  (child, mistakes) = defined([
    each("component Old retired", "component Old base"),
    "about It's old.",
    "option size s m",
    "uses 3 size=s",
    "component New extends Old",
    "option size xl s",
  ])
  new = child.component.value
  expect mistakes.is_empty() and not child.is_base and new.status == :supported and new.about == ""
  expect new.options.permitted().map(it => (it[0].value, new.uses_of(it))) == [("xl", 0), ("s", 0)]
}

test "a name can be any of the notation's own words" {
  (last, mistakes) = defined([
    "component base",
    "component extends extends base base",
    "option because because",
    "ban because=because because because",
  ])
  expect mistakes.is_empty() and last.is_base and last.component.ancestors == ["base"]
}

test "each mistake has its line and its word" {
  (line, sentence) = each(
    ("component Go", "“Go” is already a component."),
    ("component New extends New", "“New” can't be the parent, since no such component is above."),
    ("component New extends go", "“go” can't be the parent, since no such component is above."),
    ("option size l", "“size” is already an option of Go."),
    ("shared brand:blue", "“brand” is already a shared value of Go."),
    ("style colour:red", "“colour” isn't a property."),
    ("style Size=s ink:red", "“Size=s” names an option that Go doesn't have."),
    ("ban size=l because No.", "“size=l” names a value that Go doesn't have."),
    ("style size=s size=m ink:red", "“size=m” names an option that this line has named already."),
    ("uses 1 size=s size=s", "“size=s” names an option that this line has named already."),
    ("uses 1 size=s", "“tone” is left out, and uses names every option."),
    ("uses 0 size=m tone=quiet", "“size=m tone=quiet” is banned in Go, so it has no uses."),
    ("uses 0 tone=loud size=s", "“tone=loud size=s” has been counted already in Go."),
    ("uses 50001 size=m tone=loud", "“50001” isn't a count from 0 to 50,000."),
    ("uses -1 size=m tone=loud", "“-1” isn't a count from 0 to 50,000."),
  )
  expect mistakes_in([
    "component Go",
    "option size s m",
    "option tone loud quiet",
    "ban tone=quiet because No.",
    "shared brand:red",
    "uses 0 size=s tone=loud",
    line,
  ]) == ["Line 7: {sentence}"]
}

expect mistakes_in(["component Go", "option icon on off on"])
  == ["Line 2: “on” is already a value of icon."]

test "a line that can't be read is one mistake, with the word at fault" {
  (line, word) = each(
    ("component a.b", "a.b"),
    ("component New extends", "extends"),
    ("component New old", "old"),
    ("component New retired base", "base"),
    ("component New base extends Go", "extends"),
    ("option icon a~b", "a~b"),
    ("ban size=s since No.", "since"),
    ("ban size because No.", "size"),
    ("shared brand", "brand"),
    ("shared :red", ":red"),
    ("shared brand:$", "brand:$"),
    ("style fill:wavy", "fill:wavy"),
    ("style height:4px", "height:4px"),
    ("style ink:", "ink:"),
    ("style ink:red size=s", "size=s"),
    ("style size= ink:red", "size="),
    ("uses 1 s", "s"),
  )
  [only] = mistakes_in(["component Go", "option size s", line]) else panic("there isn't just one")
  expect only.starts_with("Line 3: “{word}” can't be read")
}

test "a line that stops short is a mistake" {
  line = each(
    "component",
    "about",
    "option",
    "option icon",
    "ban",
    "ban size=s",
    "ban size=s because",
    "ban because No.",
    "shared",
    "style",
    "style size=s",
    "uses",
  )
  [only] = mistakes_in(["component Go", "option size s", line]) else panic("there isn't just one")
  expect only.starts_with("Line 3: “{line.cut(' ').0}” is unfinished.")
}

test "a line can't name a value that its component has dropped, or that only a child has" {
  expect mistakes_in([
    "component Old base",
    "option size s m",
    "style size=m ink:red",
    "style size=l ink:red",
    "component New extends Old",
    "option size s l",
    "style size=m ink:red",
  ])
    == [
      "Line 4: “size=l” names a value that Old doesn't have.",
      "Line 7: “size=m” names a value that New doesn't have.",
    ]
}

test "a name that's lost to one mistake doesn't make others" {
  start = each("component A extends Gone", "component A\noptoin size s", "component A\noption size")
  rest = ["style size=s ink:red", "component B extends A", "uses 1 size=s"]
  expect mistakes_in([start] + rest).size == 1
}
