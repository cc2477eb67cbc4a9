// How different two appearances are, in points. One point is about a pixel of height.
import colors { Color }
import ../looks/look { Look }
import ../looks/paint
import ../looks/property { Amount, Keyword }
import ./appearance { Appearance, Lettering }

pub table Aspect | label: Str {
  fill           | "fill"
  ink            | "text color"
  border         | "border"
  corners        | "corners"
  size           | "size"
  lettering      | "lettering"
  shadow         | "shadow"
}

pub type Points = Int where 0 <= it <= 999
pub data Gap { aspect: Aspect, points: Points }

pub fn between(a: Appearance, b: Appearance) -> Int {
  // Only buttons that look the same are no distance apart.
  claim result >= 0 and (result == 0) == (a == b)

  Aspect.all.sum(aspect => Int(points(aspect, a, b)))
}

// What the difference is made of, with the largest part first.
pub fn gaps(a: Appearance, b: Appearance) -> List<Gap> {
  Aspect.all
    .map(aspect => Gap { aspect, points: points(aspect, a, b) })
    .filter(gap => gap.points > 0)
    .sorted_by(gap => -Int(gap.points))
}

// However slight a difference is, it costs a point.
fn points(aspect: Aspect, a: Appearance, b: Appearance) -> Points {
  if is_same(aspect, a, b) { 0 } else { estimate(aspect, a, b).round().to_int_clamped(1, 999) }
}

fn is_same(aspect: Aspect, a: Appearance, b: Appearance) -> Bool {
  match aspect {
    :fill => a.fill == b.fill
    :ink => a.ink == b.ink
    :border => a.border == b.border
    :corners => a.corners is none or b.corners is none or a.corners == b.corners
    :size => a.height == b.height and a.inset == b.inset
    :lettering => a.lettering == b.lettering
    :shadow => a.shadow == b.shadow
  }
}

// The weights were chosen by eye. The fill covers the most pixels, so it counts the most.
fn estimate(aspect: Aspect, a: Appearance, b: Appearance) -> F64 {
  match aspect {
    :fill => 150.0 * color_distance(paint.on_white(a.fill), paint.on_white(b.fill))
    :ink => 40.0 * color_distance(paint.on_fill(a.ink, a.fill), paint.on_fill(b.ink, b.fill))
    :border => {
      3.0 * apart(a.border?.width else 0, b.border?.width else 0)
        + 20.0 * color_distance(edge_color(a), edge_color(b))
    }
    :corners => 0.75 * apart(radius(a), radius(b))
    :size => apart(a.height, b.height) + 0.5 * apart(a.inset, b.inset)
    :lettering => lettering_distance(a.lettering, b.lettering)
    :shadow => F64(shadow_distance(a.shadow, b.shadow))
  }
}

// The fill runs under the border, so it's all that shows where there's none.
fn edge_color(appearance: Appearance) -> Color {
  paint.on_fill(appearance.border?.color else paint.transparent, appearance.fill)
}

fn lettering_distance(a: Lettering, b: Lettering) -> F64 {
  changes = [a.typeface != b.typeface, a.letter_case != b.letter_case].count(changed => changed)
  10.0 * F64(changes)
    + 1.5 * apart(a.size, b.size)
    + apart(a.weight, b.weight) / 50.0
    + 0.4 * apart(a.tracking, b.tracking)
}

table shadow_distance(a: Keyword, b: Keyword) -> Int {
  :hard | _     => 10
  _     | :hard => 10
  :soft | _     => 3
  _     | :soft => 3
  _     | _     => 6
}

fn radius(appearance: Appearance) -> Int {
  if appearance.corners is some(:rounded(pixels)) { pixels } else { appearance.height / 2 }
}

fn apart(a: Int, b: Int) -> F64 { F64((a - b).abs()) }

// Both colors are solid. Equal steps in Oklab look about equal. Black is 1 from white.
fn color_distance(first: Color, second: Color) -> F64 {
  (l1, a1, b1) = first.to_oklab()
  (l2, a2, b2) = second.to_oklab()
  ((l1 - l2) * (l1 - l2) + (a1 - a2) * (a1 - a2) + (b1 - b2) * (b1 - b2)).sqrt()
}

// Whether anything is drawn along the button's edge at rest.
spec fn has_edge(look: Look) -> Bool {
  look.fill.alpha() > 0
    or (look.border_width > 0 and look.border_color.alpha() > 0)
    or look.shadow != :flat
}

spec fn is_pill(look: Look) -> Bool { 2 * look.radius >= look.height }

spec fn differ_in_shape(a: Look, b: Look) -> Bool {
  is_pill(a) != is_pill(b) or (not is_pill(a) and a.radius != b.radius)
}

// A new radius gives a new appearance, and so a card of its own, just when the change shows.
pub proof fn only_seen_corners_split_a_card(look: Look, radius: Amount) {
  spec reshaped = Look { ..look, radius }
  claim (appearance.of(reshaped) != appearance.of(look))
    == (has_edge(look) and differ_in_shape(look, reshaped))
}

// Corners cost points just when both buttons show them, and they differ.
pub proof fn only_seen_corners_cost(a: Look, b: Look) {
  claim (points(:corners, appearance.of(a), appearance.of(b)) > 0)
    == (has_edge(a) and has_edge(b) and differ_in_shape(a, b))
}

// Nor does a radius get into the points in some other way.
pub proof fn unseen_radius_changes_nothing(look: Look, radius: Amount, other: Look) {
  spec before = appearance.of(look)
  spec after = appearance.of(Look { ..look, radius })
  spec compared = appearance.of(other)
  claim (has_edge(look) and has_edge(other))
    or between(after, compared) == between(before, compared)

  // The other aspects are given the whole appearance, but don't look at its corners.
  prove points(:fill, after, compared) == points(:fill, before, compared)
  prove points(:ink, after, compared) == points(:ink, before, compared)
  prove points(:border, after, compared) == points(:border, before, compared)
  prove points(:size, after, compared) == points(:size, before, compared)
  prove points(:lettering, after, compared) == points(:lettering, before, compared)
  prove points(:shadow, after, compared) == points(:shadow, before, compared)
}
