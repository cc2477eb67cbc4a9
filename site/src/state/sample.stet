// The sample that's being matched, and its history.
import extra/undo
import ../catalog/designs { Design }
import ../rules/looks/adjusting
import ../rules/looks/look { Look }
import ../rules/looks/property { Property, Value }

pub const max_label_length = 24
const max_label_bytes = 4 * max_label_length

// The label is only there to preview with, and isn't matched.
pub data Sample { look: Look, label: Text }

pub fn of(design: Design) -> Sample { Sample { look: design.look(), label: design.label } }

pub const first = of(:sign_up)

pub var current = first
pub var history = undo.History<Sample>.new()

type Field = label | property(Property)

// Dragging one control, or typing the label, is a single step to undo. Any other change is its own.
var last_changed: Field? = none

pub live look = @current.look
pub live label: Text = if @current.label.is_blank() { "Button" } else { @current.label }

pub fn adjust(property: Property, value: Value, is_dragged: Bool = false) {
  next = Sample { ..@current, look: adjusting.adjusted(@current.look, property, value) }
  change(next, if is_dragged { :property(property) } else { none })
}

pub fn set_label(text: Str) { change(Sample { ..@current, label: text }, :label) }

pub fn start_from(next: Sample) { change(next, none) }

// For a sample that the page opens with, which isn't a step to undo.
pub fn restore(saved: Sample) {
  @current = Sample { ..saved, label: saved.label.first_bytes(max_label_bytes) }
}

fn change(next: Sample, field: Field?) {
  if next == @current { return }
  if field is none or field != @last_changed { @history.record(@current) }
  @current = next
  @last_changed = field
}

pub fn step_back() {
  @history.undo(edit @current)
  @last_changed = none
}

pub fn step_forward() {
  @history.redo(edit @current)
  @last_changed = none
}
