// Reads the properties that the page knows from CSS, such as a design tool copies.
import html/css_syntax
import ../looks/property { Property, State, Value }
import ./comments
import ./css_selector { Selector }
import ./css_values

const punctuation = ascii_set(`{};`)

pub data PastedValue { property: Property, value: Value }

// `skipped` has the declarations that couldn't be used, and `overruled` those with a value that
// lost to another. Both are as they were written, and in the order pasted.
pub data Reading { values: List<PastedValue>, skipped: List<Text>, overruled: List<Text> }

// A declaration and what was read from it, which is nothing if it couldn't be used.
type Entry { text: Text, values: List<PastedValue>, is_important: Bool }
  claim every pasted in @values { pasted.property.accepts(pasted.value) }

data Declaration { selector: Selector, text: Text }
data Block { selector: Selector, is_animation: Bool = false }

// The selectors with the fewest elements are the button's.
data Sheet { declarations: List<Declaration> = [], fewest_elements: Int = Int.max_value() }

pub fn read(css: Str) -> Reading {
  // Whatever is pasted, the sample only gets values that its controls could have given it.
  claim every pasted in result.values { pasted.property.accepts(pasted.value) }
  claim are_in_order(result.values)

  sheet = parse(comments.stripped(css))
  settle(sheet.declarations.map(declaration => entry_of(declaration, sheet.fewest_elements)))
}

// They're in the order of the properties, with at most one for each.
pub spec fn are_in_order(values: [PastedValue]) -> Bool {
  every later in 0..values.size {
    every earlier in 0..later { Int(values[earlier].property) < Int(values[later].property) }
  }
}

fn entry_of(declaration: Declaration, fewest_elements: Int) -> Entry {
  (text, is_important) = split_importance(declaration.text.lower_ascii())
  if declaration.selector.elements == fewest_elements
      and values_of(declaration.selector, text) is some(values)
      and values.all(it => it.property.accepts(it.value)) {
    return Entry { text: declaration.text, values, is_important }
  }

  Entry { text: declaration.text, values: [], is_important }
}

fn settle(entries: [Entry]) -> Reading {
  // No declaration is lost without a word.
  claim every entry in entries {
    result.skipped.has(entry.text)
      or result.overruled.has(entry.text)
      or (not entry.values.is_empty() and entry.values.all(it => result.values.has(it)))
  }

  // Nothing else is listed, and no declaration is in both lists.
  claim result.skipped == entries.filter(it => it.values.is_empty()).map(it => it.text)
  claim result.overruled == entries.filter(it => has_lost(it, result.values)).map(it => it.text)

  claim every pasted in result.values {
    any it in entries { it.values.has(pasted) }
  }

  claim are_in_order(result.values)

  values = winners(entries)

  // Each property that was read has one winner, so a value that isn't a winner has lost to one.
  prove every entry in entries {
    has_lost(entry, values) == entry.values.any(pasted => not values.has(pasted))
  }

  losers = entries.filter(entry => entry.values.any(pasted => not values.has(pasted)))
  Reading {
    values,
    skipped: entries.filter(entry => entry.values.is_empty()).map(entry => entry.text),
    overruled: losers.map(entry => entry.text),
  }
}

spec fn has_lost(entry: Entry, settled: [PastedValue]) -> Bool {
  entry.values.any(own => settled.any(it => it.property == own.property and it.value != own.value))
}

fn winners(entries: [Entry]) -> List<PastedValue> {
  claim are_in_order(result)
  claim every pasted in result {
    any it in entries { it.values.has(pasted) }
  }

  claim every entry in entries {
    every own in entry.values {
      any it in result { it.property == own.property }
    }
  }

  var found = List<PastedValue>()
  for at, property in Property.all {
    invariant every it in found { Int(it.property) < at }
    invariant every entry in entries {
      every own in entry.values {
        Int(own.property) >= at or any it in found { it.property == own.property }
      }
    }

    if winner(entries, property) is some(pasted) { found.push(pasted) }
  }

  found
}

// It's the last important value, or else the last.
fn winner(entries: [Entry], property: Property) -> PastedValue? {
  claim if result is some(pasted) {
    pasted.property == property and any it in entries { it.values.has(pasted) }
  } else {
    every entry in entries {
      every own in entry.values { own.property != property }
    }
  }

  entry = entries.last_where(it => it.is_important and it.value_for(property) is not none)
    else try entries.last_where(it => it.value_for(property) is not none)
  entry.value_for(property)
}

fn Entry.value_for(self, property: Property) -> PastedValue? {
  @values.first_where(pasted => pasted.property == property)
}

fn parse(css: Str) -> Sheet {
  var sheet = Sheet {}, open = List<Block>(), rest = css
  loop {
    (text, after) = css_syntax.cut_outside(rest, punctuation)
    mark = rest.bytes.get(text.size)
    if mark == '{' {
      open.push(sheet.open_block(text.trim(), open.last()))
    } else if not text.is_blank() {
      sheet.declare(text.trim(), open.last())
    }

    if mark == '}' { _ = open.pop() }
    rest = after else return sheet
  }
}

fn Sheet.open_block(edit self, heading: Str, parent: Block?) -> Block {
  outer = parent?.selector else Selector {}

  // An at-rule names no element, and nor does a step of an animation, such as `from`.
  if heading.starts_with("@") or parent?.is_animation == true {
    return Block {
      selector: Selector { ..outer, members: [[:unshown]] },
      is_animation: heading.lower_ascii().contains("keyframes"),
    }
  }

  selector = css_selector.read(heading, outer)
  @fewest_elements = min(@fewest_elements, selector.elements)
  Block { selector }
}

fn Sheet.declare(edit self, text: Str, block: Block?) {
  // Bare declarations count as one element. An @import isn't a declaration.
  if block is none and text.has(':') and not text.starts_with("@") { @fewest_elements = 1 }
  @declarations.push(Declaration { selector: block?.selector else Selector { elements: 1 }, text })
}

// Gives a declaration without its !important, and whether it had one.
fn split_importance(text: Str) -> (Text, Bool) {
  (before, after) = text.cut_last('!')
  if after?.trim() == "important" { (before, true) } else { (text, false) }
}

// It's none if none of the selector's states can take the declaration.
fn values_of(selector: Selector, text: Str) -> List<PastedValue>? {
  taken = selector.states().filter_map(state => values_in(state, text))
  if taken.is_empty() { none } else { taken.flat_map(it => it) }
}

fn values_in(state: State, text: Str) -> List<PastedValue>? {
  (name, some(written)) = text.cut(':') else return none
  var values = List<PastedValue>()
  for (longhand, part) in try longhands(name.trim(), written.trim()) {
    property = try Property.all.first_where(it => it.state == state and it.css == longhand)
    values.push(PastedValue { property, value: try css_values.read(property, part) })
  }

  values
}

fn longhands(name: Str, written: Str) -> List<(Text, Text)>? {
  match name {
    "background" => [("background-color", written)]
    "padding" => [("padding-inline", try side_padding(written))]
    "border-style" if written == "none" => [("border-width", "0")]
    "outline-style" if written == "none" => [("outline-width", "0")]
    "border" | "outline" => {
      if written is "none" | "0" { return [("{name}-width", "0")] }
      (width, some(color)) = written.cut_text(" solid ") else return none
      [("{name}-width", width.trim()), ("{name}-color", color.trim())]
    }
    else => [(name, written)]
  }
}

// A button here has a height instead of padding above and below.
fn side_padding(written: Str) -> Text? {
  match written.words().list() {
    [sides] | [_, sides] | [_, sides, _] => sides
    [_, right, _, left] if left == right => right
    else => none
  }
}
