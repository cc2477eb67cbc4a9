// The made-up components that the page searches.
import ../rules/component { Component }
import ../rules/options { Choice }
import ../rules/variant { Variant }
import ./atlas
import ./bedrock
import ./billboard
import ./console
import ./till

pub const components: List<Component> = [
  atlas.button, atlas.dialog_action, atlas.chip,
  till.pay_button, till.quick_buy, till.wallet_button,
  billboard.cta, billboard.story_link,
  console.tool_button, console.command_button,
  bedrock.btn, bedrock.btn_compat,
]

pub fn variants() -> List<Variant> {
  // Every combination that any of the components permits is here.
  claim every component in components {
    every combination: List<Choice> {
      if component.options.permits(combination) {
        any it in result {
          it.component.value == component and it.combination == combination
        }
      }
    }
  }

  components.flat_map(component => {
    variant.all_of(Frozen.of(component)) catch _ { panic("a component's styles are broken") }
  })
}
