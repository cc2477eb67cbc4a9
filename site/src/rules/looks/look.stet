// A look is everything that decides how a button is drawn, in all four of its states.
import colors { Color }
import ./paint
import ./property { Amount, Keyword, Property, Value }

// Each field is the property of the same name. The defaults are an unstyled button's.
pub data Look {
  fill: Color = paint.transparent,
  ink: Color = paint.black,
  height: Amount = 32,
  padding: Amount = 8,
  radius: Amount = 0,
  border_width: Amount = 0,
  border_color: Color = paint.transparent,
  shadow: Keyword = :flat,
  typeface: Keyword = :sans,
  font_size: Amount = 14,
  weight: Amount = 400,
  tracking: Amount = 0,
  letter_case: Keyword = :as_written,
  hover_fill: Color = paint.transparent,
  ring_color: Color = paint.black,
  ring_width: Amount = 1,
  ring_offset: Amount = 0,
  opacity: Amount = 50,
  grayscale: Amount = 0,
}

pub fn Look.get(self, property: Property) -> Value {
  match property {
    :fill => :color(@fill)
    :ink => :color(@ink)
    :height => :number(@height)
    :padding => :number(@padding)
    :radius => :number(@radius)
    :border_width => :number(@border_width)
    :border_color => :color(@border_color)
    :shadow => :keyword(@shadow)
    :typeface => :keyword(@typeface)
    :font_size => :number(@font_size)
    :weight => :number(@weight)
    :tracking => :number(@tracking)
    :letter_case => :keyword(@letter_case)
    :hover_fill => :color(@hover_fill)
    :ring_color => :color(@ring_color)
    :ring_width => :number(@ring_width)
    :ring_offset => :number(@ring_offset)
    :opacity => :number(@opacity)
    :grayscale => :number(@grayscale)
  }
}

// As in CSS, a value of the wrong kind, such as a color for a height, changes nothing.
pub fn Look.set(edit self, property: Property, value: Value) {
  claim if value.is_like((old self).get(property)) { @get(property) == value }
  claim every other: Property { other == property or @get(other) == (old self).get(other) }

  match (property, value) {
    (:fill, :color(color)) => @fill = color
    (:ink, :color(color)) => @ink = color
    (:height, :number(amount)) => @height = amount
    (:padding, :number(amount)) => @padding = amount
    (:radius, :number(amount)) => @radius = amount
    (:border_width, :number(amount)) => @border_width = amount
    (:border_color, :color(color)) => @border_color = color
    (:shadow, :keyword(keyword)) => @shadow = keyword
    (:typeface, :keyword(keyword)) => @typeface = keyword
    (:font_size, :number(amount)) => @font_size = amount
    (:weight, :number(amount)) => @weight = amount
    (:tracking, :number(amount)) => @tracking = amount
    (:letter_case, :keyword(keyword)) => @letter_case = keyword
    (:hover_fill, :color(color)) => @hover_fill = color
    (:ring_color, :color(color)) => @ring_color = color
    (:ring_width, :number(amount)) => @ring_width = amount
    (:ring_offset, :number(amount)) => @ring_offset = amount
    (:opacity, :number(amount)) => @opacity = amount
    (:grayscale, :number(amount)) => @grayscale = amount
    else => {}
  }
}

expect Property.all.all(property => property.accepts(Look {}.get(property)))
