// The names of the declarations that turn one look into another.
fn written(look: Look, sample: Look) -> Text {
  needed(overrides.needed(look, sample)).map(it => Text(it.css(sample).cut(':').0)).join(" ")
}

const white = paint.white

test "a border is written whole just when it's new, and its color isn't written twice" {
  (bare, bordered) = (Look {}, Look { border_width: 1 })
  expect written(bare, bordered) == "border"
  expect written(bare, Look { border_width: 1, border_color: white }) == "border"
  expect written(bare, Look { border_color: white }) == "border-color"
  expect written(bordered, bare) == "border-width"
  expect written(bordered, Look { border_width: 2, border_color: white })
    == "border-width border-color"
}

test "a fill brings the hover fill, once, and the hover fill doesn't bring the fill" {
  sample = Look { fill: white, hover_fill: each(white, paint.transparent), height: 40 }
  expect needed(overrides.needed(Look {}, sample))
    == [:longhand(:fill), :longhand(:height), :longhand(:hover_fill)]
  expect needed(overrides.needed(Look {}, Look { hover_fill: white })) == [:longhand(:hover_fill)]
}

test "a ring is written once, however many of its properties differ" {
  expect written(Look {}, Look { ring_color: white, ring_width: 3, ring_offset: 2, opacity: 40 })
    == "outline outline-offset opacity"
}
