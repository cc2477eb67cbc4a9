// Gives the sample the values that were read from a paste.
import ../looks/adjusting { adjusted, may_follow }
import ../looks/look { Look }
import ../looks/paint
import ../looks/property { Property }
import ./css_reader { PastedValue }

pub fn with_pasted(look: Look, values: [PastedValue]) -> Look {
  // The sample keeps whatever the CSS doesn't mention.
  claim every other: Property {
    result.get(other) == look.get(other)
      or any it in values { other == it.property or may_follow(other, it.property) }
  }

  // Every value that was read ends up in the sample, even one that would follow another.
  claim if css_reader.are_in_order(values) {
    every it in values {
      if it.property.accepts(it.value) { result.get(it.property) == it.value }
    }
  }

  var next = look
  for pasted in values { next = adjusted(next, pasted.property, pasted.value) }
  next
}

test "CSS's own hover fill and border color beat the ones that would follow" {
  following = Look { fill: paint.white, hover_fill: paint.hover_shade(paint.white) }
  css =
    `:hover { background: #f0f0f0 } background: red; border-color: transparent; border-width: 1px`
  look = with_pasted(following, css_reader.read(css).values)
  expect look.hover_fill == following.hover_fill and look.border_color == paint.transparent
}
