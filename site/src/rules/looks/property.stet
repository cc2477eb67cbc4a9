// The properties that make up a button's look, and the values that each can have.
import colors { Color }
import ../words { listed }
import ./paint

pub table State | label: Str | selector: Str {
  rest          | "At rest"  | ""
  hovered       | "Hovered"  | ":hover:not(:disabled)"
  focused       | "Focused"  | ":focus-visible"
  disabled      | "Disabled" | ":disabled"
}

pub table Keyword | label: Str   | css: Literal {
  sans            | "Sans"       | "system-ui, sans-serif"
  serif           | "Serif"      | "Georgia, serif"
  mono            | "Mono"       | "ui-monospace, monospace"
  as_written      | "As written" | "none"
  uppercase       | "Uppercase"  | "uppercase"
  flat            | "Flat"       | "none"
  soft            | "Soft"       | "0 1px 3px #00000040"
  raised          | "Raised"     | "0 6px 14px #00000047"
  hard            | "Hard"       | "3px 3px 0 #111827"
}

pub type Amount = Int where 0 <= it <= 999
pub type Value = color(Color) | number(Amount) | keyword(Keyword)

pub fn Value.is_like(self, other: Value) -> Bool {
  (self, other) is (:color(_), :color(_)) | (:number(_), :number(_)) | (:keyword(_), :keyword(_))
}

// A value's short form, such as "#2563eb", "8" or "serif", which the catalog and links use.
pub fn Value.short(self) -> Text {
  match self {
    :color(color) => paint.written(color)
    :number(amount) => "{amount}"
    :keyword(keyword) => keyword.name
  }
}

pub fn Value.read(short: Str) -> Value? {
  if short.to_int() is some(number) { return :number(try Amount.of(number)) }
  if Keyword.from_name(short) is some(keyword) { return :keyword(keyword) }
  :color(try colors.parse(short))
}

expect ["#2563eb", "transparent", "8", "serif"].all(short => Value.read(short)?.short() == short)
expect Value.read("1000") is none and Value.read("wavy") is none

pub type Unit = pixels | percent | hundredths_of_em | plain
pub type Kind = color | number(least: Amount, most: Amount, unit: Unit) | keyword(List<Keyword>)

pub table Property | label: Str           | state: State | css: Str           | kind: Kind {
  fill             | "Fill"               | :rest        | "background-color" | :color
  ink              | "Text color"         | :rest        | "color"            | :color
  height           | "Height"             | :rest        | "height"           | :number(20, 64, :pixels)
  padding          | "Side padding"       | :rest        | "padding-inline"   | :number(0, 48, :pixels)
  radius           | "Corner radius"      | :rest        | "border-radius"    | :number(0, 999, :pixels)
  border_width     | "Border width"       | :rest        | "border-width"     | :number(0, 4, :pixels)
  border_color     | "Border color"       | :rest        | "border-color"     | :color
  shadow           | "Shadow"             | :rest        | "box-shadow"       | :keyword([:flat, :soft, :raised, :hard])
  typeface         | "Typeface"           | :rest        | "font-family"      | :keyword([:sans, :serif, :mono])
  font_size        | "Font size"          | :rest        | "font-size"        | :number(10, 24, :pixels)
  weight           | "Font weight"        | :rest        | "font-weight"      | :number(300, 900, :plain)
  tracking         | "Letter spacing"     | :rest        | "letter-spacing"   | :number(0, 20, :hundredths_of_em)
  letter_case      | "Letter case"        | :rest        | "text-transform"   | :keyword([:as_written, :uppercase])
  hover_fill       | "Hover fill"         | :hovered     | "background-color" | :color
  ring_color       | "Ring color"         | :focused     | "outline-color"    | :color
  ring_width       | "Ring width"         | :focused     | "outline-width"    | :number(0, 6, :pixels)
  ring_offset      | "Ring offset"        | :focused     | "outline-offset"   | :number(0, 6, :pixels)
  opacity          | "Disabled opacity"   | :disabled    | "opacity"          | :number(10, 100, :percent)
  grayscale        | "Disabled grayscale" | :disabled    | "filter"           | :number(0, 100, :percent)
}

// What it accepts, in words.
pub fn Property.limits(self) -> Text {
  match @kind {
    :color => "a color"
    :number(least, most, unit) => "{least} to {most}{unit_words(unit)}"
    :keyword(choices) => listed(choices.map(it => Text(it.name)), "or")
  }
}

table unit_words(unit: Unit) -> Str {
  :pixels           => " pixels"
  :percent          => " percent"
  :hundredths_of_em => " hundredths of an em"
  :plain            => ""
}

pub fn Property.accepts(self, value: Value) -> Bool {
  match (@kind, value) {
    (:color, :color(_)) => true
    (:number(least, most, _), :number(amount)) => least <= amount <= most
    (:keyword(choices), :keyword(choice)) => choices.has(choice)
    else => false
  }
}

expect Property.height.accepts(:number(64)) and not Property.height.accepts(:number(65))
expect Property.shadow.accepts(:keyword(:hard)) and not Property.shadow.accepts(:keyword(:serif))
expect not Property.fill.accepts(:number(0))
