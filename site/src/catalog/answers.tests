// Digests of all that the made-up catalog answers, which catch a change that nobody meant. If you
// did mean it, copy in the new digest that the test prints. looks.tests has the looks by hand, and
// this also holds the order, the uses, the words and each value's origin.
import ../rules/components/options { Choice }
import ../rules/components/variant { Variant }
import ../rules/links/link
import ../rules/looks/property { Property }
import ../rules/matching/ranking { Weighting }
import ../rules/overriding/overrides
import ./designs { Design }
import ./made_up
import ./samples { digest }

fn spelled(choices: [Choice]) -> Text { choices.map(it => "{it.option}={it.value}").join(" ") }

fn origins(variant: Variant) -> List<Text> {
  Property.all.map(property => {
    trace = variant.trace(property)
    sources = trace.sources.map(source => "{source.owner} {spelled(source.when)}")
    "{sources.join(",")} {trace.through.map(it => it.text).join(",")} {trace.is_shade}"
  })
}

test "the made-up components have their recorded descriptions, ancestors, options and bans" {
  lines = made_up.read().components.flat_map(it => {
    heading: List<Text> = [
      it.name,
      it.family.name,
      it.family.purpose,
      it.about,
      it.status.name,
      it.ancestors.join(" "),
    ]
    heading + it.options.combinations().map(combination => {
      "{spelled(combination)} {it.options.objection(combination) else ""}"
    })
  })

  expect digest(lines) == "b7ac250f5b82d472"
}

test "the made-up variants have their recorded looks, uses and origins" {
  lines = made_up.read().variants.flat_map(it => {
    origins(it) + ["{it.id} {it.title()} {it.uses} {link.write_look(it.look)}"]
  })

  expect digest(lines) == "2b8a4bbedca358c4"
}

test "each design has its recorded cards and overrides, however much use counts" {
  variants = made_up.read().variants
  var lines = List<Text>()
  for design in Design.all {
    for weighting in Weighting.all {
      for fold in ranking.rank(variants, design.look(), weighting, none) {
        lines.push("{fold.difference} {fold.uses}")
        for it in fold.variants {
          needed = overrides.needed(it.look, design.look())
          lines.push("{it.id} {needed.map(override => override.property.name).join(" ")}")
        }
      }
    }
  }

  expect digest(lines) == "6bbb5e914f231ed9"
}
