import ../looks/look { Look }
import ../looks/paint { hex }

const plain = Look { fill: paint.white, height: 40, padding: 16, radius: 6 }

fn from_plain(look: Look) -> Int {
  (a, b) = (appearance.of(plain), appearance.of(look))
  expect between(a, b) == between(b, a)
  expect between(a, b) == gaps(a, b).sum(gap => Int(gap.points))
  between(a, b)
}

test "each aspect has its weight" {
  expect from_plain(Look { ..plain, fill: paint.black }) == 150
  expect from_plain(Look { ..plain, ink: paint.white }) == 40
  expect from_plain(Look { ..plain, padding: 14, border_width: 2, border_color: paint.black }) == 26
  expect from_plain(Look { ..plain, radius: 10 }) == 3
  expect from_plain(Look { ..plain, height: 44, padding: 22 }) == 7
  expect from_plain(Look { ..plain, font_size: 16, weight: 600, tracking: 5 }) == 9
  expect from_plain(Look { ..plain, typeface: :mono, letter_case: :uppercase }) == 20
  expect from_plain(Look { ..plain, shadow: :soft }) == 3
  expect from_plain(Look { ..plain, shadow: :raised }) == 6
  expect from_plain(Look { ..plain, shadow: :hard }) == 10
}

test "a pill's radius counts as half its height" {
  expect from_plain(Look { ..plain, radius: 999 }) == 11
}

test "a difference too slight to see still costs a point" {
  expect from_plain(Look { ..plain, fill: hex("#fffffe") }) == 1
  expect from_plain(Look { ..plain, fill: paint.transparent }) == 1
}

test "the largest gap comes first" {
  other = appearance.of(Look { ..plain, radius: 10, height: 48 })
  expect gaps(appearance.of(plain), other)
    == [Gap { aspect: :size, points: 8 }, Gap { aspect: :corners, points: 3 }]
}

test "a translucent border or label is judged over the fill that it's drawn on" {
  blue = Look { ..plain, fill: hex("#2563eb"), ink: paint.white }
  from_blue = [
    Look { ..blue, padding: 15, border_width: 1, border_color: hex("#2159d3") },
    Look { ..blue, padding: 15, border_width: 1, border_color: hex("#0000001a") },
    Look { ..blue, ink: blue.fill },
    Look { ..blue, ink: paint.transparent },
  ].map(look => between(appearance.of(blue), appearance.of(look)))

  // The second of each pair is drawn just as the first is.
  expect from_blue == [4, 4, 20, 20]
}

data Tint { red: u8, green: u8, blue: u8, alpha: u8 }

fn Tint.color(self) -> Color { colors.rgb(@red, @green, @blue).with_alpha(@alpha) }

// The solid color that a browser draws for this one, over another.
fn Tint.drawn_on(self, under: Color) -> Color {
  [red, green, blue] = [(@red, under.red()), (@green, under.green()), (@blue, under.blue())].map(
    ((top, base)) => {
      mix = F64(base) + (F64(top) - F64(base)) * F64(@alpha) / 255.0
      u8(mix.round().to_int_clamped(0, 255))
    }
  ) else panic("there are three")
  colors.rgb(red, green, blue)
}

test "a translucent color costs what the solid one that it's drawn as would" (
  fill: Tint,
  ink: Tint,
  edge: Tint,
  existing: Tint,
  is_existing_bordered: Bool,
) {
  look = Look { ..plain, fill: fill.color(), border_width: 2 }
  under = fill.drawn_on(paint.white)
  tinted = appearance.of(Look { ..look, ink: ink.color(), border_color: edge.color() })
  solid =
    appearance.of(Look { ..look, ink: ink.drawn_on(under), border_color: edge.drawn_on(under) })
  other = appearance.of(Look {
    ..plain,
    fill: existing.color(),
    border_width: if is_existing_bordered { 1 } else { 0 },
    border_color: hex("#d1d5db"),
  })

  // A color that's written another way costs its one point, and a border that isn't seen has none.
  for aspect in [Aspect.ink, :border] {
    if aspect == :border and (tinted.border is none or solid.border is none) { continue }
    cost = max(1, points(aspect, solid, other))
    expect max(1, points(aspect, tinted, other)) == cost
    expect max(1, points(aspect, other, tinted)) == cost
  }
}
