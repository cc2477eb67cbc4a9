// Draws a look. Every button that the page shows as an example is drawn here.
import ../rules/looks/look { Look }
import ../rules/looks/property { State }
import ../state/sample

pub view Specimen(look: Look, state: State = :rest, label: Str? = none) {
  <span
    class="specimen"
    aria-hidden="true"
    style.background-color="{if state == :hovered { look.hover_fill } else { look.fill }}"
    style.color="{look.ink}"
    style.height="{look.height}px"
    style.padding-inline="{look.padding}px"
    style.border-radius="{look.radius}px"
    style.border-width="{look.border_width}px"
    style.border-color="{look.border_color}"
    style.box-shadow={look.shadow.css}
    style.font-family={look.typeface.css}
    style.font-size="{look.font_size}px"
    style.font-weight="{look.weight}"
    style.letter-spacing="{F64(look.tracking) / 100.0}em"
    style.text-transform={look.letter_case.css}
    style.outline-color="{look.ring_color}"
    style.outline-width="{if state == :focused { look.ring_width } else { 0 }}px"
    style.outline-offset="{look.ring_offset}px"
    style.opacity="{if state == :disabled { look.opacity } else { 100 }}%"
    style.filter="grayscale({if state == :disabled { look.grayscale } else { 0 }}%)"
  >
    <span class="text">{label else sample.label}</span>
  </span>
}
