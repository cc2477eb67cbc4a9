// Reads the properties that the page knows from CSS, such as a design tool copies.
import ./css_values
import ./property { Property, State, Value }

pub data Setting { property: Property, value: Value }

// The settings are in the order of the properties, with at most one for each. `skipped` has the
// declarations that couldn't be used, as they were written.
pub data Reading { settings: List<Setting>, skipped: List<Text> }

// `selector` joins those of all the blocks that the declaration is in.
data Declaration { selector: Text, text: Text }

pub fn read(css: Str) -> Reading {
  // Whatever is pasted, the sample only gets values that its controls could have given it.
  claim every setting in result.settings { setting.property.accepts(setting.value) }

  var found = List<Setting>(), skipped = List<Text>()
  for declaration in declarations(without_comments(css)) {
    if settings_of(declaration) is some(settings)
        and settings.all(it => it.property.accepts(it.value)) {
      found.retain(earlier => not settings.any(it => it.property == earlier.property))
      found.extend(settings)
    } else {
      skipped.push(declaration.text)
    }
  }

  found.sort_by(setting => Int(setting.property))
  Reading { settings: found, skipped }
}

fn without_comments(css: Str) -> Text {
  var kept = "", rest = css
  loop {
    (before, after) = rest.cut_text("/*")
    kept.add(before)
    comment = after else return kept
    rest = comment.cut_text("*/").1 else ""
  }
}

fn declarations(css: Str) -> List<Declaration> {
  var found = List<Declaration>(), selectors = List<Text>(), pending = ""
  for char in "{css};".chars {
    if char is not '{' | '}' | ';' {
      pending.push_char(char)
      continue
    }

    if char == '{' {
      selectors.push(pending.trim())
    } else if not pending.is_blank() {
      found.push(Declaration { selector: selectors.join(" "), text: pending.trim() })
    }

    if char == '}' { _ = selectors.pop() }
    pending.clear()
  }

  found
}

// It's none for a state that the page doesn't show, such as :active, and inside an @media.
fn state_of(selector: Str) -> State? {
  plain = selector.lower_ascii().replace(":not(:disabled)", "")
  if plain.has('@') or plain.contains("::") { return none }
  if plain.contains(":disabled") or plain.contains("[disabled") { return :disabled }
  if plain.contains(":hover") { return :hovered }
  if plain.contains(":focus") { return :focused }
  if plain.has(':') { none } else { :rest }
}

fn settings_of(declaration: Declaration) -> List<Setting>? {
  state = try state_of(declaration.selector)
  text = declaration.text.lower_ascii().replace("!important", "")
  (name, some(written)) = text.cut(':') else return none
  var settings = List<Setting>()
  for (longhand, part) in try longhands(name.trim(), written.trim()) {
    property = try Property.all.first_where(it => it.state == state and it.css == longhand)
    settings.push(Setting { property, value: try css_values.read(property, part) })
  }

  settings
}

fn longhands(name: Str, written: Str) -> List<(Text, Text)>? {
  match name {
    "background" => [("background-color", written)]
    "padding" => [("padding-inline", try side_padding(written))]
    "border" | "outline" => {
      if written is "none" | "0" { return [("{name}-width", "0")] }
      (width, some(color)) = written.cut_text(" solid ") else return none
      [("{name}-width", width.trim()), ("{name}-color", color.trim())]
    }
    else => [(name, written)]
  }
}

// A button here has a height instead of padding above and below.
fn side_padding(written: Str) -> Text? {
  match written.words().list() {
    [sides] | [_, sides] | [_, sides, _] => sides
    [_, right, _, left] if left == right => right
    else => none
  }
}
