// A component's options. A value that would make a banned combination can't be chosen.
import ../rules/options { Choice, Option }
import ../rules/variant { Variant }
import ../state/inspection

pub view OptionPicker(variant: Variant) {
  if variant.open_choices().is_empty() { <p class="fixed muted">"It has no options to choose."</p> }
  <div class="options">
    for option in variant.component.options.offered if option.values.size > 1 key option.name {
      <OptionRow variant={variant} option={option}/>
    }
  </div>
}

view OptionRow(variant: Variant, option: Option) {
  choices = option.values.map(value => Choice { option: option.name, value })

  <code>{option.name}</code>
  <div class="segmented" role="group" aria-label={option.name}>
    for choice in choices key choice.value {
      next = inspection.neighbor(variant, choice)
      <button
        aria-pressed={variant.combination.has(choice)}
        disabled={next is none}
        on.click={if next is some(permitted) { inspection.open(permitted) }}
      >
        {choice.value}
      </button>
    }
  </div>
  for choice in choices key choice.value {
    combination = options.with_choice(variant.combination, choice)
    reason = variant.component.options.objection(combination) else continue
    <small class="objection muted">"Not {choice.value}: {reason}"</small>
  }
}
