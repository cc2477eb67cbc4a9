// The made-up components that the page searches.
import ../rules/component { Component }
import ../rules/variant { Variant }
import ./atlas

pub const components: List<Component> = [atlas.button, atlas.dialog_action, atlas.chip]

pub fn variants() -> List<Variant> {
  components.flat_map(component => {
    variant.all_of(component) catch _ { panic("a component's styles are broken") }
  })
}
