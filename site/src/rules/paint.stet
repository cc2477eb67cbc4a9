// Colors as the catalog uses them.
import colors { Color }

pub const white = colors.rgb(255, 255, 255)
pub const black = colors.rgb(0, 0, 0)
pub const transparent = black.with_alpha(0)

// For the colors that are written in the source.
pub fn hex(text: Str) -> Color { colors.parse(text) else panic("a color is misspelled") }

pub fn is_transparent(color: Color) -> Bool { color.alpha() == 0 }

pub fn is_opaque(color: Color) -> Bool { color.alpha() == 255 }

// The shortest CSS that gives exactly this color.
pub fn written(color: Color) -> Text {
  if color == transparent { return "transparent" }
  if is_opaque(color) { "#{Int(color.rgba >> 8).hex(6)}" } else { "#{Int(color.rgba).hex(8)}" }
}

expect written(hex("#0A0B0C")) == "#0a0b0c"
expect written(hex("#0a0b0c80")) == "#0a0b0c80"
expect written(transparent) == "transparent"

test "a color reads back as it was written" (red: u8, green: u8, blue: u8, alpha: u8) {
  color = colors.rgb(red, green, blue).with_alpha(alpha)
  expect colors.parse(written(color)) == color
}
