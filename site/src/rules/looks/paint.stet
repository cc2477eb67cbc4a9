// Colors as the catalog uses them.
import colors { Color }

pub const white = colors.rgb(255, 255, 255)
pub const black = colors.rgb(0, 0, 0)
pub const transparent = black.with_alpha(0)

// For the colors that are written in the source.
pub fn hex(text: Str) -> Color { colors.parse(text) else panic("a color is misspelled") }

pub fn is_transparent(color: Color) -> Bool { color.alpha() == 0 }

pub fn is_opaque(color: Color) -> Bool { color.alpha() == 255 }

// The shortest CSS that gives exactly this color.
pub fn written(color: Color) -> Text {
  if color == transparent { return "transparent" }
  if is_opaque(color) { "#{Int(color.rgba >> 8).hex(6)}" } else { "#{Int(color.rgba).hex(8)}" }
}

expect written(hex("#0A0B0C")) == "#0a0b0c"
expect written(hex("#0a0b0c80")) == "#0a0b0c80"
expect written(transparent) == "transparent"

test "a color reads back as it was written" (red: u8, green: u8, blue: u8, alpha: u8) {
  color = colors.rgb(red, green, blue).with_alpha(alpha)
  expect colors.parse(written(color)) == color
}

// The color as it shows on a white page.
pub fn on_white(color: Color) -> Color { mixed(white, color, Int(color.alpha())) }

// The color as it shows when it's drawn over a fill on that page.
pub fn on_fill(color: Color, fill: Color) -> Color {
  mixed(on_white(fill), color, Int(color.alpha()))
}

// What a fill usually turns into under the pointer: a little darker, or lighter if it's very dark.
pub fn hover_shade(fill: Color) -> Color {
  if is_transparent(fill) { return black.with_alpha(15) }
  (lightness, _, _) = fill.to_oklab()
  shade = if lightness < 0.35 {
    mixed(fill, white, 41)
  } else {
    mixed(fill, black, if lightness > 0.9 { 15 } else { 36 })
  }

  shade.with_alpha(fill.alpha())
}

// `share` is how much of `top` there is, out of 255.
fn mixed(base: Color, top: Color, share: Int) -> Color {
  colors.rgb(
    mixed_channel(base.red(), top.red(), share),
    mixed_channel(base.green(), top.green(), share),
    mixed_channel(base.blue(), top.blue(), share),
  )
}

fn mixed_channel(base: Int, top: Int, share: Int) -> u8 {
  u8((base * (255 - share) + top * share + 127) / 255)
}

expect on_white(transparent) == white and on_white(hex("#00000080")) == hex("#7f7f7f")
expect hover_shade(hex("#ff0000")) == hex("#db0000")
expect hover_shade(black) == hex("#292929") and hover_shade(white) == hex("#f0f0f0")
