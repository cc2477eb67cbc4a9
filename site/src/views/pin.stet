import icons { Icon }
import widgets/toasts
import ../rules/components/variant { Variant }
import ../state/tray

// Puts a variant in the tray, or takes it out.
pub view PinButton(variant: Variant) {
  fn toggle() {
    if tray.toggle_pin(variant) { return }
    toasts.show("The tray holds {tray.capacity} finalists. Unpin one first.", kind: :warning)
  }

  is_pinned = tray.pinned_ids.has(variant.id)

  <button
    class="pin icon small"
    aria-label="Pin {variant.title()}"
    aria-pressed={is_pinned}
    data-tip={if is_pinned { "Unpin" } else { "Pin to the tray" }}
    on.click={toggle()}
  >
    <Icon name={icons.pin}/>
  </button>
}
