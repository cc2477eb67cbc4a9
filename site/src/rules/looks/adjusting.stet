// How the sample responds when someone changes one of its properties.
import ./look { Look }
import ./paint
import ./property { Property, Value }

const first_border_color = paint.hex("#111827")

pub fn hover_follows_fill(look: Look) -> Bool { look.hover_fill == paint.hover_shade(look.fill) }

pub fn adjusted(look: Look, property: Property, value: Value) -> Look {
  claim if property.accepts(value) { result.get(property) == value }
  claim every other: Property {
    other == property or may_follow(other, property) or result.get(other) == look.get(other)
  }

  var next = look
  next.set(property, value)
  if property == :fill and hover_follows_fill(look) {
    next.hover_fill = paint.hover_shade(next.fill)
  }

  // Someone who adds a border expects to see it.
  is_new_border = look.border_width == 0 and next.border_width > 0
  if is_new_border and paint.is_transparent(next.border_color) {
    next.border_color = first_border_color
  }

  next
}

pub spec fn may_follow(follower: Property, changed: Property) -> Bool {
  (follower, changed) is (:hover_fill, :fill) | (:border_color, :border_width)
}

test "the hover fill follows the fill until it's given a color of its own" {
  red = Value.color(paint.hex("#ff0000"))
  following = Look { fill: paint.white, hover_fill: paint.hover_shade(paint.white) }
  expect adjusted(following, :fill, red).hover_fill == paint.hex("#db0000")
  expect adjusted(Look { ..following, hover_fill: paint.black }, :fill, red).hover_fill
    == paint.black
}

test "a new border is given a color only if it has none" {
  expect adjusted(Look {}, :border_width, :number(1)).border_color == first_border_color
  expect adjusted(Look { border_color: paint.white }, :border_width, :number(1)).border_color
    == paint.white
  expect adjusted(Look { border_width: 1 }, :border_width, :number(2)).border_color
    == paint.transparent
}
