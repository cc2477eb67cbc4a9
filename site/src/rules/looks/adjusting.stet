// How the sample responds when someone changes one of its properties.
import ../pasted_css/css_reader { Setting }
import ./look { Look }
import ./paint
import ./property { Property, Value }

const first_border_color = paint.hex("#111827")

pub fn hover_follows_fill(look: Look) -> Bool { look.hover_fill == paint.hover_shade(look.fill) }

pub fn adjusted(look: Look, property: Property, value: Value) -> Look {
  claim if property.accepts(value) { result.get(property) == value }
  claim every other: Property {
    other == property or may_follow(other, property) or result.get(other) == look.get(other)
  }

  var next = look
  next.set(property, value)
  if property == :fill and hover_follows_fill(look) {
    next.hover_fill = paint.hover_shade(next.fill)
  }

  // Someone who adds a border expects to see it.
  is_new_border = look.border_width == 0 and next.border_width > 0
  if is_new_border and paint.is_transparent(next.border_color) {
    next.border_color = first_border_color
  }

  next
}

spec fn may_follow(follower: Property, changed: Property) -> Bool {
  (follower, changed) is (:hover_fill, :fill) | (:border_color, :border_width)
}

pub fn with_settings(look: Look, settings: [Setting]) -> Look {
  // The sample keeps whatever the CSS doesn't mention.
  claim every other: Property {
    result.get(other) == look.get(other)
      or any it in settings { other == it.property or may_follow(other, it.property) }
  }

  // Every value that was read ends up in the sample, even one that would follow another.
  claim if css_reader.are_in_order(settings) {
    every it in settings {
      if it.property.accepts(it.value) { result.get(it.property) == it.value }
    }
  }

  var next = look
  for setting in settings { next = adjusted(next, setting.property, setting.value) }
  next
}

test "CSS's own hover fill and border color beat the ones that would follow" {
  following = Look { fill: paint.white, hover_fill: paint.hover_shade(paint.white) }
  css =
    `:hover { background: #f0f0f0 } background: red; border-color: transparent; border-width: 1px`
  look = with_settings(following, css_reader.read(css).settings)
  expect look.hover_fill == following.hover_fill and look.border_color == paint.transparent
}

test "the hover fill follows the fill until it's given a color of its own" {
  red = Value.color(paint.hex("#ff0000"))
  following = Look { fill: paint.white, hover_fill: paint.hover_shade(paint.white) }
  expect adjusted(following, :fill, red).hover_fill == paint.hex("#db0000")
  expect adjusted(Look { ..following, hover_fill: paint.black }, :fill, red).hover_fill
    == paint.black
}

test "a new border is given a color only if it has none" {
  expect adjusted(Look {}, :border_width, :number(1)).border_color == first_border_color
  expect adjusted(Look { border_color: paint.white }, :border_width, :number(1)).border_color
    == paint.white
  expect adjusted(Look { border_width: 1 }, :border_width, :number(2)).border_color
    == paint.transparent
}
