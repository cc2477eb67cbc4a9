// Which CSS declarations a set of overrides writes. They can say more than the overrides do, since
// they have to work beside whatever the component's own style sheet says.
import ../looks/look { Look }
import ../looks/paint
import ../looks/property { Property, State, Unit, Value }
import ./overrides { Override }

// `border` and `outline` are the shorthands, which have a width, a solid style and a color.
pub type Declaration = longhand(Property) | border | outline

// Each is there once, and they're in the order of the properties.
pub fn needed(overrides: [Override]) -> List<Declaration> {
  var declarations = Set.of(overrides.flat_map(called_for))

  // The shorthand has the color already.
  if declarations.has(:border) { _ = declarations.swap_remove(:longhand(:border_color)) }
  declarations.into_list().sorted_by(it => Int(it.property()))
}

fn called_for(override: Override) -> List<Declaration> {
  match override.property {
    // An important fill would hide the component's hover fill, even one that's already right.
    :fill => [:longhand(:fill), :longhand(:hover_fill)]
    // A component with no border may say `border: none`, which takes its style and color too.
    :border_width if override.from == :number(0) => [:border]
    // A component's ring may be turned off, or be the browser's own, so it's replaced whole.
    :ring_color | :ring_width | :ring_offset => [:outline, :longhand(:ring_offset)]
    else => [:longhand(override.property)]
  }
}

// The property that gives it its state and its place, which for a shorthand is the width.
fn Declaration.property(self) -> Property {
  match self {
    :longhand(property) => property
    :border => :border_width
    :outline => :ring_width
  }
}

pub fn Declaration.state(self) -> State { @property().state }

// Its values are the sample's, as in "border: 1px solid #111827".
pub fn Declaration.css(self, sample: Look) -> Text {
  match self {
    :longhand(property) => "{property.css}: {css_value(property, sample.get(property))}"
    :border => "border: {sample.border_width}px solid {paint.written(sample.border_color)}"
    :outline => "outline: {sample.ring_width}px solid {paint.written(sample.ring_color)}"
  }
}

pub fn css_value(property: Property, value: Value) -> Text {
  match (value, property.kind) {
    (:number(amount), _) if property == :grayscale => "grayscale({amount}%)"
    (:number(amount), :number(_, _, unit)) => with_unit(amount, unit)
    (:keyword(keyword), _) => "{keyword.css}"
    else => value.short()
  }
}

fn with_unit(amount: Int, unit: Unit) -> Text {
  match unit {
    :pixels => "{amount}px"
    :percent => "{amount}%"
    :hundredths_of_em => "{amount / 100}.{(amount % 100).zero_pad(2)}em"
    :plain => "{amount}"
  }
}
