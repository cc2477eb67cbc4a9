// The code that an engineer would paste: a variant's tag, and the CSS for its overrides.
import codec
import sha256
import ../components/variant { Variant }
import ../looks/look { Look }
import ../looks/paint
import ../looks/property { Property, State, Unit, Value }
import ./overrides { Override }

// That's ten hex digits, so two different sets of overrides share a class one time in 2^40.
const class_code_bytes = 5

pub fn css_value(property: Property, value: Value) -> Text {
  match (value, property.kind) {
    (:number(amount), _) if property == :grayscale => "grayscale({amount}%)"
    (:number(amount), :number(_, _, unit)) => with_unit(amount, unit)
    (:keyword(keyword), _) => "{keyword.css}"
    else => value.short()
  }
}

fn with_unit(amount: Int, unit: Unit) -> Text {
  match unit {
    :pixels => "{amount}px"
    :percent => "{amount}%"
    :hundredths_of_em => "{amount / 100}.{(amount % 100).zero_pad(2)}em"
    :plain => "{amount}"
  }
}

// There's a block for each state that has any overrides. They're all !important, since nothing is
// known of how strong the component's own selectors are, or where its style sheet comes.
pub fn stylesheet(overrides: [Override], sample: Look) -> Text {
  blocks(".{class_name(overrides, sample)}", overrides, sample)
}

// It's named after the CSS alone, so overrides that are copied into one app at any time only share
// a class if they do the same thing.
fn class_name(overrides: [Override], sample: Look) -> Text {
  digest = sha256.sha256(blocks("&", overrides, sample))
  "adjusted-{codec.hex(digest[..class_code_bytes])}"
}

fn blocks(selector: Str, overrides: [Override], sample: Look) -> Text {
  State.all.filter_map(state => block(selector, state, overrides, sample)).join("\n\n")
}

fn block(selector: Str, state: State, overrides: [Override], sample: Look) -> Text? {
  lines = Property.all
    .filter(property => property.state == state)
    .filter_map(property => declaration(property, overrides, sample))
    .map(written => "  {written} !important;\n")
  if lines.is_empty() { return none }
  "{selector}{state.selector} \{\n{lines.join("")}}"
}

fn declaration(property: Property, overrides: [Override], sample: Look) -> Text? {
  value = css_value(property, sample.get(property))

  // A component with no border may say `border: none`, which takes its style and color too.
  if overrides.any(it => it.property == :border_width and it.from == :number(0)) {
    if property == :border_width {
      return "border: {value} solid {paint.written(sample.border_color)}"
    }

    if property == :border_color { return none }
  }

  // A component's ring may be turned off, or be the browser's own, so it's replaced whole.
  if property.state == :focused and overrides.any(it => it.property.state == :focused) {
    return match property {
      :ring_width => "outline: {value} solid {paint.written(sample.ring_color)}"
      :ring_color => none
      else => "{property.css}: {value}"
    }
  }

  // An important fill would hide the component's hover fill, even one that's already right.
  is_needed = overrides.any(it => {
    it.property == property or (it.property == :fill and property == :hover_fill)
  })

  if is_needed { "{property.css}: {value}" } else { none }
}

pub fn tag(variant: Variant, label: Str, sample: Look) -> Text {
  name = variant.component.name
  var choices = "", classes = List<Text>()
  for choice in variant.open_choices() {
    // A browser would only heed the first of two class attributes.
    if choice.option == "class" {
      classes.push(choice.value)
    } else {
      choices.add(" {choice.option}=\"{choice.value}\"")
    }
  }

  needed = overrides.needed(variant.look, sample)
  if not needed.is_empty() { classes.push(class_name(needed, sample)) }
  class = if classes.is_empty() { "" } else { " class=\"{classes.join(" ")}\"" }
  "<{name}{choices}{class}>\n  {escaped(label)}\n</{name}>"
}

fn escaped(text: Str) -> Text { text.replace("&", "&amp;").replace("<", "&lt;") }
