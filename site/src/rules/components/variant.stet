// A variant is a component with all of its options chosen. Everything that the page offers is one.
import ../looks/look { Look }
import ../looks/property { Property }
import ../words { shortened }
import ./cascade { Trace }
import ./component { Component }
import ./options { Choice }

// Only this file can build a Variant, since other files may only read its fields.
pub type Variant {
  pub readonly component: Frozen<Component>,
  pub readonly combination: Frozen<List<Choice>>,
  pub readonly look: Look,
  pub readonly uses: Int,
  pub readonly id: Text,
}
  // Only combinations of options that a component permits are offered.
  claim @component.options.permits(@combination)
  claim every property: Property { property.accepts(@look.get(property)) }

// Fails if the component's styles are broken.
pub fn all_of(component: Frozen<Component>) -> List<Variant> {
  // There's a variant for each combination that the component permits, and for nothing else.
  claim if succeeds {
    every combination: List<Choice> {
      component.options.permits(combination)
        == any it in result { it.combination.value == combination }
    }
  }

  claim if succeeds {
    every it in result { identical(it.component, component) }
  }

  claim if succeeds {
    every it in result { it.look == component.styles.look(it.combination) }
  }

  claim if succeeds { result.size <= options.product(component.options.offered) }

  var variants = List<Variant>()
  for combination in component.options.permitted() {
    variants.push(Variant {
      component,
      combination: Frozen.of(combination),
      look: component.styles.look(combination),
      uses: component.uses_of(combination),
      id: id_of(component.name, combination),
    })
  }

  variants
}

fn id_of(component_name: Str, combination: [Choice]) -> Text {
  if combination.is_empty() { return component_name }
  "{component_name}.{combination.map(choice => choice.value).join(".")}"
}

pub fn Variant.is_retired(self) -> Bool { @component.status == :retired }

pub fn Variant.trace(self, property: Property) -> Trace {
  @component.styles.trace(@combination, property) catch _ {
    panic("these styles were resolved when the variant was made")
  }
}

// The choices that a caller has to make. An option with just one value is already settled.
pub fn Variant.open_choices(self) -> List<Choice> {
  @combination.filter(choice => @component.options.offered[choice.place].choices.size > 1)
}

// Such as "primary medium rounded".
pub fn Variant.summary(self) -> Text {
  @open_choices().map(choice => shortened(choice.value)).join(" ")
}

pub fn Variant.title(self) -> Text { "{shortened(@component.name)} {@summary()}".trim() }
