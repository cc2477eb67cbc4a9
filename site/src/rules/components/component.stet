// A component, with all that it inherits.
import ./cascade { Styles }
import ./family { Family }
import ./options { Choice, Options }

pub type Status = supported | retired

// `ancestors` starts at the parent. `uses` counts the places that use a combination, which is
// known by its values, as in "primary medium rounded".
pub data Component {
  name: Text,
  family: Family,
  about: Text,
  status: Status = :supported,
  ancestors: List<Text> = [],
  options: Options = Options {},
  styles: Styles = Styles {},
  uses: Map<Text, u16> = Map(),
}

// Builds a component from what it says for itself and what its parent gives it.
pub fn extend(parent: Component, own: Component) -> Component {
  claim result.options == parent.options.extended(own.options)
  claim result.styles == parent.styles.extended(own.styles)
  claim result.status == own.status

  Component {
    ..own,
    ancestors: [parent.name] + parent.ancestors,
    options: parent.options.extended(own.options),
    styles: parent.styles.extended(own.styles),
  }
}

pub fn Component.uses_of(self, combination: [Choice]) -> Int {
  @uses.get(values_of(combination)) else 0
}

pub fn values_of(combination: [Choice]) -> Text {
  combination.map(choice => choice.value).join(" ")
}
