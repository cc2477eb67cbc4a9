// What the eye gets from a button at rest. Different styles can give the same appearance.
import colors { Color }
import ../looks/look { Look }
import ../looks/paint
import ../looks/property { Keyword, Property }

pub data Border { width: Int, color: Color }
pub type Corners = rounded(Int) | pill

pub data Lettering {
  typeface: Keyword,
  size: Int,
  weight: Int,
  tracking: Int,
  letter_case: Keyword,
}

// `inset` is the distance from the button's side to its label.
pub type Appearance {
  pub readonly fill: Color,
  pub readonly ink: Color,
  pub readonly border: Border?,
  pub readonly corners: Corners?,
  pub readonly height: Int,
  pub readonly inset: Int,
  pub readonly lettering: Lettering,
  pub readonly shadow: Keyword,
}
  // It takes a fill, a border or a shadow to show corners.
  claim (@corners is none) == (@fill == paint.transparent and @border is none and @shadow == :flat)

pub fn of(look: Look) -> Appearance {
  border = visible_border(look)
  is_bare = paint.is_transparent(look.fill) and border is none and look.shadow == :flat
  Appearance {
    fill: seen(look.fill),
    ink: seen(look.ink),
    border,
    corners: if is_bare { none } else { corners_of(look) },
    height: look.height,
    inset: Int(look.padding) + look.border_width,
    lettering: Lettering {
      typeface: look.typeface,
      size: look.font_size,
      weight: look.weight,
      tracking: look.tracking,
      letter_case: look.letter_case,
    },
    shadow: look.shadow,
  }
}

fn corners_of(look: Look) -> Corners {
  if 2 * Int(look.radius) >= look.height { :pill } else { :rounded(look.radius) }
}

// Transparent red looks just like transparent black.
fn seen(color: Color) -> Color {
  if paint.is_transparent(color) { paint.transparent } else { color }
}

// The fill runs under the border. So a border only adds room if it's transparent, or if it's any
// strength of a solid fill's own color.
fn visible_border(look: Look) -> Border? {
  color = look.border_color
  blends_in = paint.is_transparent(color) or color.with_alpha(255) == look.fill
  if look.border_width == 0 or blends_in {
    none
  } else {
    Border { width: look.border_width, color }
  }
}

spec fn is_same_paint(a: Color, b: Color) -> Bool { a == b or (a.alpha() == 0 and b.alpha() == 0) }

spec fn shows_border(look: Look) -> Bool {
  (edge, fill) = (look.border_color, look.fill)
  is_fills_color =
    (edge.red(), edge.green(), edge.blue()) == (fill.red(), fill.green(), fill.blue())
  look.border_width > 0 and edge.alpha() > 0 and not (is_fills_color and fill.alpha() == 255)
}

// Whether two looks agree in all that shows of a property at rest. A property that's added later
// has to be equal, until it's given a case here.
spec fn agree_in(property: Property, a: Look, b: Look) -> Bool {
  match property {
    :fill => is_same_paint(a.fill, b.fill)
    :ink => is_same_paint(a.ink, b.ink)
    :padding => a.padding + a.border_width == b.padding + b.border_width
    :border_width | :border_color => shows_border(a) == shows_border(b)
      and (not shows_border(a) or a.get(property) == b.get(property))
    :radius => a.radius == b.radius
      or (2 * a.radius >= a.height and 2 * b.radius >= b.height)
      or (a.fill.alpha() == 0 and not shows_border(a) and a.shadow == :flat)
    else => property.state != :rest or a.get(property) == b.get(property)
  }
}

// No difference that shows is folded away, and none of these that don't show splits a card.
pub proof fn same_just_when_all_that_shows_agrees(a: Look, b: Look) {
  claim (of(a) == of(b)) == every property: Property { agree_in(property, a, b) }

  if every property: Property { agree_in(property, a, b) } {
    prove agree_in(:fill, a, b) and agree_in(:ink, a, b) and agree_in(:shadow, a, b)
    prove agree_in(:height, a, b) and agree_in(:padding, a, b) and agree_in(:radius, a, b)
    prove agree_in(:border_width, a, b) and agree_in(:border_color, a, b)
    prove agree_in(:typeface, a, b) and agree_in(:font_size, a, b) and agree_in(:weight, a, b)
    prove agree_in(:tracking, a, b) and agree_in(:letter_case, a, b)
  }
}
