// A component's options. A value that would make a banned combination can't be chosen.
import ../rules/components/options { Choice }
import ../rules/components/variant { Variant }
import ../state/inspection

pub view OptionPicker(variant: Variant) {
  if variant.open_choices().is_empty() { <p class="fixed muted">"It has no options to choose."</p> }
  <div class="options">
    for chosen in variant.open_choices() key chosen.option {
      <OptionRow variant={variant} chosen={chosen}/>
    }
  </div>
}

view OptionRow(variant: Variant, chosen: Choice) {
  choices = variant.component.options.offered[chosen.place].choices
  neighbors = inspection.neighbors(variant, chosen.place)

  <code>{chosen.option}</code>
  <div class="segmented" role="group" aria-label={chosen.option}>
    for choice in choices key choice.value {
      next = neighbors.first_where(it => it.combination[choice.place] == choice)
      <button
        aria-pressed={choice == chosen}
        disabled={next is none}
        on.click={if next is some(permitted) { inspection.open(permitted) }}
      >
        {choice.value}
      </button>
    }
  </div>
  for choice in choices key choice.value {
    combination = options.with_choice(variant.combination, choice)
    reason = variant.component.options.objection(combination) else continue
    <small class="objection muted">"Not {choice.value}: {reason}"</small>
  }
}
