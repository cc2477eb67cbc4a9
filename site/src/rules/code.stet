// The code that an engineer would paste: a variant's tag, and the CSS for its overrides.
import ./overrides { Override }
import ./property { Property, State, Unit, Value }
import ./variant { Variant }

const class_name = "adjusted"

pub fn css_value(property: Property, value: Value) -> Text {
  match (value, property.kind) {
    (:number(amount), _) if property == :grayscale => "grayscale({amount}%)"
    (:number(amount), :number(_, _, unit)) => with_unit(amount, unit)
    (:keyword(keyword), _) => "{keyword.css}"
    else => value.short()
  }
}

fn with_unit(amount: Int, unit: Unit) -> Text {
  match unit {
    :pixels => "{amount}px"
    :percent => "{amount}%"
    :hundredths_of_em => "{amount / 100}.{(amount % 100).zero_pad(2)}em"
    :plain => "{amount}"
  }
}

// There's a block for each state that has any overrides.
pub fn stylesheet(overrides: [Override]) -> Text {
  State.all.filter_map(state => block(state, overrides)).join("\n\n")
}

fn block(state: State, overrides: [Override]) -> Text? {
  lines = overrides
    .filter(override => override.property.state == state)
    .map(override => "  {override.property.css}: {css_value(override.property, override.to)};\n")
  if lines.is_empty() { return none }
  ".{class_name}{state.selector} \{\n{lines.join("")}}"
}

pub fn tag(variant: Variant, label: Str, is_adjusted: Bool) -> Text {
  name = variant.component.name
  choices = variant.open_choices().map(choice => " {choice.option}=\"{choice.value}\"").join("")
  class = if is_adjusted { " class=\"{class_name}\"" } else { "" }
  "<{name}{choices}{class}>\n  {escaped(label)}\n</{name}>"
}

fn escaped(text: Str) -> Text { text.replace("&", "&amp;").replace("<", "&lt;") }
