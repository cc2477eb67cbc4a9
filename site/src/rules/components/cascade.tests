import ../catalog_text/catalog_lines
import ../catalog_text/definition { Scope }
import ../catalog_text/mistake { Mistake }
import ./component

const parent = """
  family Kit
  component Parent
    option size small large
    option tone loud quiet
    shared blue:#0000ff action:$blue corner:4
    style fill:$action hover_fill:shade radius:$corner height:40
    style size=small height:28
    style size=small tone=quiet height:24 fill:#ffffff
  """

// The styles of a child that has these lines, which may be broken, and one of its combinations.
fn child(lines: Str = "", values: Str = "large loud") -> (Styles, List<Choice>) {
  var mistakes = List<Mistake>(), scope = Scope {}
  text = "{parent}\ncomponent Child extends Parent\n{lines}"
  components = catalog_lines.divide(text, edit mistakes).components
  _ = definition.read(components[0], edit scope, edit mistakes)
  whole = definition.read(components[1], edit scope, edit mistakes).component
  combination = whole.options.permitted().first_where(it => component.values_of(it) == values)
  (whole.styles, combination else panic("it isn't permitted"))
}

fn look_of(lines: Str = "", values: Str = "large loud") -> Look {
  (styles, combination) = child(lines, values)
  styles.look(combination)
}

fn trace_of(property: Property, lines: Str = "", values: Str = "large loud") -> Trace {
  (styles, combination) = child(lines, values)
  styles.trace(combination, property)
}

test "a rule applies only if all of its choices were made, and the last one wins" {
  expect look_of(values: "large quiet").height == 40
  expect look_of(values: "small loud").height == 28
  expect look_of(values: "small quiet").height == 24
}

test "a shared value is followed to its end" {
  trace = trace_of(:fill)
  expect trace.value.short() == "#0000ff" and trace.through.map(it => it.text) == ["action", "blue"]
}

test "a property that nothing sets has its default" {
  trace = trace_of(:weight)
  expect trace.value == :number(400) and trace.sources.is_empty()
}

test "a child's rule beats its parent's, however particular that is" {
  trace = trace_of(:height, "style height:50", "small quiet")
  expect trace.value == :number(50)
  expect trace.sources.map(source => source.owner) == ["Parent", "Parent", "Parent", "Child"]
}

test "a child's shared value reaches the rules that it inherits, and the hover shade" {
  look = look_of("shared action:#ff0000")
  expect look.fill == paint.hex("#ff0000") and look.hover_fill == paint.hex("#db0000")
  expect look.radius == 4
}

test "broken styles are refused" {
  expect look_of("shared blue:$action") fails Broken.circular(Setting { word: "blue:$action", .. })
  expect look_of("style fill:$gone") fails Broken.unknown(Setting { word: "fill:$gone", .. })
  expect look_of("style height:#ffffff") fails Broken.unsuitable(:height, _, _)
  expect look_of("style fill:shade") fails Broken.unsuitable(:fill, _, _)
}

test "each of a look's faults is found" {
  (styles, combination) = child("style ink:$gone height:70 radius:4 opacity:shade")
  expect styles.faults(combination)
    is [:unknown(_), :unsuitable(:height, _, _), :unsuitable(:opacity, _, _)]
}
