// Property values, and the overrides that change them.
import ../rules/looks/property { Property, Value }
import ../rules/overriding/declarations
import ../rules/overriding/overrides { Override }

pub view ValueText(property: Property, value: Value) {
  <span class="value">
    match value {
      :keyword(keyword) => "{keyword.label}"
      :color(color) => {
        <span class="swatch" style.background-color="{color}"></span>
        {value.short()}
      }
      :number(amount) if property == :grayscale => "{amount}%"
      :number(_) => "{declarations.css_value(property, value)}"
    }
  </span>
}

pub view OverrideList(overrides: [Override]) {
  if overrides.is_empty() {
    <p class="success">"None needed"</p>
  } else {
    <ul class="overrides">
      for override in overrides key override.property {
        <li>
          <span>{override.property.label}</span>
          " "
          <span class="change">
            <del><ValueText property={override.property} value={override.from}/></del>
            " → "
            <ins><ValueText property={override.property} value={override.to}/></ins>
          </span>
        </li>
      }
    </ul>
  }
}
