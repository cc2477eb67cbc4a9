// The control for each of the sample's properties.
import colors { Color }
import widgets/toasts
import ../rules/looks/paint
import ../rules/looks/property { Amount, Keyword, Property, Unit, Value }
import ../state/sample

// This radius makes a pill of any button, so the slider needn't go further.
const longest_slider_radius = 32

pub view Control(property: Property) {
  <div class="control">
    <span class="name">{property.label}</span>
    match (property.kind, sample.look.get(property)) {
      (:number(least, most, unit), :number(amount)) => <NumberControl
        property={property}
        amount={amount}
        least={least}
        most={most}
        unit={unit}
      />
      (:keyword(choices), :keyword(chosen)) => <KeywordControl
        property={property}
        choices={choices}
        chosen={chosen}
      />
      (:color, :color(color)) => <ColorControl property={property} color={color}/>
      else => {}
    }
  </div>
}

table suffix(unit: Unit) -> Str {
  :pixels                       => "px"
  :percent or :hundredths_of_em => "%"
  :plain                        => ""
}

view NumberControl(property: Property, amount: Int, least: Int, most: Int, unit: Unit) {
  fn enter(number: Int, is_dragged: Bool = false) {
    if least <= number <= most and Amount.of(number) is some(accepted) {
      sample.adjust(property, :number(accepted), is_dragged: is_dragged)
    } else {
      toasts.show("{property.label} goes from {least} to {most}.", kind: :warning)
    }
  }

  slider_end = if property == :radius { longest_slider_radius } else { most }

  <input
    type="range"
    aria-label={property.label}
    min={least}
    max={slider_end}
    step={if property == :weight { 100 } else { 1 }}
    value={min(amount, slider_end)}
    on.input={enter(value, is_dragged: true)}
  />
  <span class="amount">
    <input
      inputmode="numeric"
      aria-label="{property.label} as a number"
      value={amount}
      on.change={enter(value)}
    />
    <span class="unit">{suffix(unit)}</span>
  </span>
}

view KeywordControl(property: Property, choices: [Keyword], chosen: Keyword) {
  <div class="segmented" role="group" aria-label={property.label}>
    for choice in choices {
      <button aria-pressed={choice == chosen} on.click={sample.adjust(property, :keyword(choice))}>
        {choice.label}
      </button>
    }
  </div>
}

view ColorControl(property: Property, color: Color) {
  fn enter(text: Str, is_dragged: Bool = false) {
    typed = text.trim()

    // Design tools often copy a hex color without its #.
    if (colors.parse(typed) else colors.parse("#{typed}")) is some(parsed) {
      sample.adjust(property, :color(parsed), is_dragged: is_dragged)
    } else {
      toasts.show("“{typed}” isn't a color. Try #2563eb, teal or transparent.", kind: :warning)
    }
  }

  <div class="color">
    <input
      type="color"
      aria-label="{property.label} picker"
      class.clear={paint.is_transparent(color)}
      value={paint.written(paint.on_white(color))}
      on.input={enter(value, is_dragged: true)}
    />
    <input
      aria-label={property.label}
      spellcheck="false"
      value={paint.written(color)}
      on.change={enter(value)}
    />
    <button
      class="ghost small"
      aria-label="No {property.label.lower_ascii()}"
      disabled={paint.is_transparent(color)}
      on.click={sample.adjust(property, :color(paint.transparent))}
    >
      "None"
    </button>
  </div>
}
