// What the eye gets from a button at rest. Different styles can give the same appearance.
import colors { Color }
import ./look { Look }
import ./paint
import ./property { Keyword }

pub data Border { width: Int, color: Color }
pub type Corners = rounded(Int) | pill

pub data Lettering {
  typeface: Keyword,
  size: Int,
  weight: Int,
  tracking: Int,
  letter_case: Keyword,
}

// `inset` is the distance from the button's side to its label.
pub type Appearance {
  pub readonly fill: Color,
  pub readonly ink: Color,
  pub readonly border: Border?,
  pub readonly corners: Corners?,
  pub readonly height: Int,
  pub readonly inset: Int,
  pub readonly lettering: Lettering,
  pub readonly shadow: Keyword,
}
  // It takes a fill, a border or a shadow to show corners.
  claim (@corners is none) == (@fill == paint.transparent and @border is none and @shadow == :flat)

pub fn of(look: Look) -> Appearance {
  border = visible_border(look)
  is_bare = paint.is_transparent(look.fill) and border is none and look.shadow == :flat
  Appearance {
    fill: seen(look.fill),
    ink: seen(look.ink),
    border,
    corners: if is_bare { none } else { corners_of(look) },
    height: look.height,
    inset: Int(look.padding) + look.border_width,
    lettering: Lettering {
      typeface: look.typeface,
      size: look.font_size,
      weight: look.weight,
      tracking: look.tracking,
      letter_case: look.letter_case,
    },
    shadow: look.shadow,
  }
}

fn corners_of(look: Look) -> Corners {
  if 2 * Int(look.radius) >= look.height { :pill } else { :rounded(look.radius) }
}

// Transparent red looks just like transparent black.
fn seen(color: Color) -> Color {
  if paint.is_transparent(color) { paint.transparent } else { color }
}

// The fill runs under the border. So a border only adds room if it's transparent, or if it's any
// strength of a solid fill's own color.
fn visible_border(look: Look) -> Border? {
  color = look.border_color
  blends_in = paint.is_transparent(color) or color.with_alpha(255) == look.fill
  if look.border_width == 0 or blends_in {
    none
  } else {
    Border { width: look.border_width, color }
  }
}
