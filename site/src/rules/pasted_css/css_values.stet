// Reads one CSS value, which is already in lower case, for a given property.
import colors
import html/css_syntax
import ../looks/paint
import ../looks/property { Amount, Keyword, Property, Unit, Value }

const pixels_per_rem = 16.0
const comma = ascii_set(",")

pub fn read(property: Property, text: Str) -> Value? {
  match property.kind {
    :color => :color(if text == "none" { paint.transparent } else { try colors.parse(text) })
    :keyword(_) if property == :typeface => :keyword(try typeface(text))
    :keyword(choices) =>
      :keyword(try choices.first_where(choice => "{choice.css}".lower_ascii() == text))
    :number(_, most, unit) => {
      amount = try (try number(property, unit, text)).round().to_int()

      // People write a pill's radius as 9999px, or any other large number.
      :number(try Amount.of(if property == :radius { min(amount, most) } else { amount }))
    }
  }
}

fn number(property: Property, unit: Unit, text: Str) -> F64? {
  if property == :grayscale { return grayscale(text) }
  if text == "0" { return 0.0 }
  match (unit, text) {
    (:pixels, _) => scaled(text, "px", 1.0) else scaled(text, "rem", pixels_per_rem)
    (:percent, _) => percent(text)
    (:hundredths_of_em, "normal") => 0.0
    (:hundredths_of_em, _) => scaled(text, "em", 100.0)
    (:plain, "normal") => 400.0
    (:plain, "bold") => 700.0
    (:plain, _) => text.to_float()
  }
}

fn scaled(text: Str, suffix: Str, scale: F64) -> F64? {
  scale * try (try text.strip_suffix(suffix)).to_float()
}

fn percent(text: Str) -> F64? { scaled(text, "%", 1.0) else scaled(text, "", 100.0) }

fn grayscale(text: Str) -> F64? {
  if text == "none" { return 0.0 }
  percent(try (try text.strip_prefix("grayscale(")).strip_suffix(")"))
}

// A list is known by its first font, if that one's name says what it is, and otherwise by the
// generic family that it falls back to.
fn typeface(list: Str) -> Keyword? {
  fonts = css_syntax.split_outside(list, comma)
  named_typeface(try fonts.first()) else fonts.filter_map(font => generic_family(font)).first()
}

// Only whole words count, since Monotype Corsiva isn't monospaced.
fn named_typeface(font: Str) -> Keyword? {
  words = font.chars.map(it => if it is 'a'..='z' { "{it}" } else { " " }).join("").words().list()
  [Keyword.mono, :sans, :serif].first_where(keyword => words.has(keyword.name))
}

table generic_family(font: Str) -> Keyword? {
  "system-ui"                     => :sans
  "sans-serif" or "ui-sans-serif" => :sans
  "serif" or "ui-serif"           => :serif
  "monospace" or "ui-monospace"   => :mono
  else                            => none
}
