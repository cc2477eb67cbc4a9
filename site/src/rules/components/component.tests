// Drawn lines of components, resolved by `extend` and the cascade, and by a model that never merges
// them. It asks the child, then the parent, and so on, and stops at the first answer.
import ../looks/paint { hex }
import ../looks/property { Property, Value }
import ./cascade { Assignment, Rule, Setting, Term }

// There are few of each, so that rules and names often collide.
type Size = small | large
type Tone = loud | quiet
type Name = action | accent | brand
type Written = red | blue | shade | named(Name)

table Part | property: Property {
  fill     | :fill
  hover    | :hover_fill
}

type Few<T> = List<T> where it.size <= 4

data DrawnRule { size: Size?, tone: Tone?, sets: Few<(Part, Written)> }
data Generation { rules: Few<DrawnRule>, names: Few<(Name, Written)> }

fn numbered(name: Name) -> cascade.Name { cascade.Name { place: Int(name), text: name.name } }

fn term_of(written: Written) -> Term {
  match written {
    :red => :exactly(:color(hex("#ff0000")))
    :blue => :exactly(:color(hex("#0000ff")))
    :shade => :hover_shade
    :named(name) => :shared(numbered(name))
  }
}

fn choices_of(size: Size?, tone: Tone?) -> List<Choice> {
  var choices = List<Choice>()
  if size is some(chosen) {
    choices.push(Choice { place: 0, option: "size", value: chosen.name })
  }

  if tone is some(chosen) {
    choices.push(Choice { place: 1, option: "tone", value: chosen.name })
  }

  choices
}

// The line starts at the oldest ancestor, and each generation is named by its place.
fn built(line: [Generation]) -> Component {
  var component = Component { name: "Base", family: Family { name: "Kit" }, about: "" }
  for place, generation in line {
    rules = generation.rules.map(rule => Frozen.of(Rule {
      owner: "{place}",
      when: choices_of(rule.size, rule.tone),
      assignments: rule.sets.map(((part, written)) => {
        Assignment { property: part.property, setting: Setting { term: term_of(written) } }
      }),
    }))

    var styles = Styles { rules }
    for (name, written) in generation.names {
      styles.share(numbered(name), Setting { term: term_of(written) })
    }

    own = Component { name: "{place}", family: Family { name: "Kit" }, about: "", styles: styles }

    component = extend(component, own)
  }

  component
}

// Who sets the part and to what, with the winner first.
fn contenders(line: [Generation], size: Size, tone: Tone, part: Part) -> List<(Text, Written)> {
  var found = List<(Text, Written)>()
  for place, generation in reverse line {
    for _, rule in reverse generation.rules {
      if (rule.size else size) != size or (rule.tone else tone) != tone { continue }
      (_, written) = rule.sets.reversed().first_where(it => it.0 == part) else continue
      found.push(("{place}", written))
    }
  }

  found
}

fn meaning(line: [Generation], name: Name) -> Written? {
  for _, generation in reverse line {
    for _, definition in reverse generation.names {
      if definition.0 == name { return definition.1 }
    }
  }

  none
}

// The color, or none if the styles are broken. A shade is 36 parts in 255 darker.
fn modeled(line: [Generation], size: Size, tone: Tone, part: Part) -> Text? {
  var written = (contenders(line, size, tone, part).first() else return "transparent").1
  for _ in Name.all {
    if written is :named(name) { written = try meaning(line, name) }
  }

  match (written, part) {
    (:red, _) => "#ff0000"
    (:blue, _) => "#0000ff"
    (:shade, :hover) => match try modeled(line, size, tone, :fill) {
      "#ff0000" => "#db0000"
      "#0000ff" => "#0000db"
      else => "#0000000f"
    }
    (:shade, :fill) | (:named(_), _) => none
  }
}

test "any line of components resolves as the model says" (line: Few<Generation>) {
  styles = built(line).styles
  for size in Size.all {
    for tone in Tone.all {
      for part in Part.all {
        expected = modeled(line, size, tone, part)
        trace = styles.trace(choices_of(size, tone), part.property) catch _ {
          expect expected is none
          continue
        }

        expect trace.value.short() == expected
        expect trace.sources.reversed().map(source => source.owner)
          == contenders(line, size, tone, part).map(it => it.0)
      }
    }
  }
}
