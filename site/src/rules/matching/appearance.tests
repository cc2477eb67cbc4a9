import ../looks/paint { hex }

const blue = Look { fill: hex("#2563eb"), height: 40, padding: 16 }

test "any radius of half the height or more is a pill" {
  expect of(Look { ..blue, radius: 20 }) == of(Look { ..blue, radius: 999 })
  expect of(Look { ..blue, radius: 19 }) != of(Look { ..blue, radius: 20 })
}

test "a border that can't be seen counts as padding" {
  expect of(Look { ..blue, border_color: hex("#ff0000") }) == of(blue)
  expect of(Look { ..blue, padding: 15, border_width: 1, border_color: blue.fill }) == of(blue)
  expect of(Look { ..blue, padding: 14, border_width: 2 }) == of(blue)
  expect of(Look { ..blue, border_width: 1, border_color: blue.fill }) != of(blue)
}

test "a translucent border shows over a fill of its own color" {
  tint = hex("#2563eb80")
  expect of(Look { fill: tint, border_width: 1, border_color: tint }).border is not none
}

test "a translucent border doesn't show over a solid fill of its own color" {
  edged = Look { ..blue, padding: 14, border_width: 2, border_color: hex("#2563eb80") }
  expect of(edged) == of(blue)
  expect of(Look { ..edged, border_color: hex("#2563ec80") }).border is not none
  expect of(Look { ..edged, fill: hex("#2563ebc0") }).border is not none
}

test "the other states don't show at rest" {
  expect of(Look { ..blue, hover_fill: hex("#ff0000"), ring_width: 5, opacity: 10 }) == of(blue)
}
