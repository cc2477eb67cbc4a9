// How a variant is named, wherever it's shown.
import ../rules/components/component { Component }
import ../rules/components/family { Family }
import ../rules/components/variant { Variant }
import ../rules/words { shortened }

pub view VariantName(variant: Variant) {
  <span class="variant-name">
    <strong>{shortened(variant.component.name)}</strong>
    " "
    <span class="muted">{variant.summary()}</span>
  </span>
}

pub view Badges(component: Component) {
  <FamilyBadge family={component.family}/>
  if component.status == :retired { <span class="badge warning">"Retired"</span> }
}

pub view FamilyBadge(family: Family) {
  <span class="family-badge badge hue-{family.place % 6 + 1}">{shortened(family.name)}</span>
}
