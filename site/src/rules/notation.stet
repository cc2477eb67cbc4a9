// A short way to write a catalog. It's for text in the source, so a mistake in that is a panic.
import ./cascade { Declaration, Rule, Setting, Term }
import ./options { Ban, Choice, Option }
import ./property { Property, Value }

// option("size", "small medium large")
pub fn option(name: Str, values: Str) -> Option {
  Option { name, values: values.words().list().map(value => Text(value)) }
}

// ban("variant=link size=large", "A link is never large.")
pub fn ban(condition: Str, reason: Str) -> Ban { Ban { choices: choices(condition), reason } }

// always("radius:8 fill:$action")
pub fn always(declarations: Str) -> Rule { when("", declarations) }

// when("size=small", "height:32 padding:$space-3")
pub fn when(condition: Str, declarations: Str) -> Rule {
  Rule {
    when: choices(condition),
    declarations: pairs(declarations, ':').map(((name, text)) => {
      property = Property.from_name(name) else panic("a property is misspelled")
      Declaration { property, setting: Setting { term: term(text), word: "{name}:{text}" } }
    }),
  }
}

// shared("blue-600:#2563eb action:$blue-600")
pub fn shared(definitions: Str) -> Map<Text, Setting> {
  Map.of(pairs(definitions, ':'), ((name, text)) => (name, Setting { term: term(text), word: "{name}:{text}" }))
}

// choices("variant=link size=large")
pub fn choices(condition: Str) -> List<Choice> {
  pairs(condition, '=').map(((option, value)) => Choice { option, value })
}

fn term(text: Str) -> Term {
  if text == "shade" { return :hover_shade }
  if text.strip_prefix("$") is some(name) { return :shared(name) }
  :exactly(Value.read(text) else panic("a value is misspelled"))
}

fn pairs(text: Str, separator: u8) -> List<(Text, Text)> {
  var found = List<(Text, Text)>()
  for word in text.words() {
    (name, some(value)) = word.cut(separator) else panic("a name has no value")
    found.push((name, value))
  }

  found
}
