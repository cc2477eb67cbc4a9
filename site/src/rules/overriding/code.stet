// The code that an engineer would paste: a variant's tag, and the CSS for its overrides.
import codec
import sha256
import ../components/variant { Variant }
import ../looks/look { Look }
import ../looks/property { State }
import ./declarations { Declaration }
import ./overrides { Override }

// That's ten hex digits, so two different sets of overrides share a class one time in 2^40.
const class_code_bytes = 5

// There's a block for each state that has any overrides. They're all !important, since nothing is
// known of how strong the component's own selectors are, or where its style sheet comes.
pub fn stylesheet(overrides: [Override], sample: Look) -> Text {
  blocks(".{class_name(overrides, sample)}", overrides, sample)
}

// It's named after the CSS alone, so overrides that are copied into one app at any time only share
// a class if they do the same thing.
fn class_name(overrides: [Override], sample: Look) -> Text {
  digest = sha256.sha256(blocks("&", overrides, sample))
  "adjusted-{codec.hex(digest[..class_code_bytes])}"
}

fn blocks(selector: Str, overrides: [Override], sample: Look) -> Text {
  needed = declarations.needed(overrides)
  State.all.filter_map(state => block(selector, state, needed, sample)).join("\n\n")
}

fn block(selector: Str, state: State, needed: [Declaration], sample: Look) -> Text? {
  lines = needed.filter(it => it.state() == state).map(it => "  {it.css(sample)} !important;\n")
  if lines.is_empty() { return none }
  "{selector}{state.selector} \{\n{lines.join("")}}"
}

pub fn tag(variant: Variant, label: Str, sample: Look) -> Text {
  name = variant.component.name
  var choices = "", classes = List<Text>()
  for choice in variant.open_choices() {
    // A browser would only heed the first of two class attributes.
    if choice.option == "class" {
      classes.push(choice.value)
    } else {
      choices.add(" {choice.option}=\"{choice.value}\"")
    }
  }

  needed = overrides.needed(variant.look, sample)
  if not needed.is_empty() { classes.push(class_name(needed, sample)) }
  class = if classes.is_empty() { "" } else { " class=\"{classes.join(" ")}\"" }
  "<{name}{choices}{class}>\n  {escaped(label)}\n</{name}>"
}

fn escaped(text: Str) -> Text { text.replace("&", "&amp;").replace("<", "&lt;") }
