// A catalog that has been read from its text, and found to have no mistakes.
import ../components/cascade { Broken, Setting }
import ../components/component { Component }
import ../components/family { Family }
import ../components/options { Choice }
import ../components/variant { Variant }
import ../words { first_few, listed, shortened }
import ./catalog_lines
import ./definition { Definition, Scope }
import ./mistake { Mistake }

pub const max_bytes = 200_000
const max_combinations = 2000
const max_components_named = 5

pub const too_long = Mistake { problem: "A catalog can't have over 200,000 bytes." }

const offers_nothing = Mistake {
  problem: "This catalog offers nothing. It needs a family, and a component that isn't a base.",
}

// Only `read` can build one, so a catalog is used whole or not at all. `components` has no bases.
pub type Catalog {
  pub readonly text: Text,
  pub readonly families: List<Family>,
  pub readonly components: List<Frozen<Component>>,
  pub readonly variants: List<Variant>,
}
  claim @text.size <= 200_000 and 1 <= @variants.size <= 2000
  claim every variant in @variants {
    any it in @components { identical(variant.component, it) }
  }
  // Every combination that any of the components permits is here.
  claim every component in @components { has_all_of(@variants, component) }

spec fn has_all_of(variants: [Variant], component: Frozen<Component>) -> Bool {
  every combination: List<Choice> {
    if component.options.permits(combination) {
      any it in variants {
        identical(it.component, component) and it.combination.value == combination
      }
    }
  }
}

// The variant that makes the same choices as one of another catalog's, in whatever order.
pub fn Catalog.counterpart(self, other: Variant) -> Variant? {
  made = Map.of(other.combination, choice => (choice.option, choice.value))
  @variants.first_where(it => {
    it.component.name == other.component.name
      and it.combination.size == made.size
      and it.combination.all(choice => made.get(choice.option) == choice.value)
  })
}

// The mistakes are in the order of their lines.
pub data Refusal { mistakes: List<Mistake> }

pub fn read(text: Str) -> Catalog {
  claim if succeeds { result.text == text }
  claim never panics except ["deep recursion"]

  if text.size > max_bytes { fail Refusal { mistakes: [too_long] } }
  var mistakes = List<Mistake>(), scope = Scope {}, offered = List<Definition>()
  contents = catalog_lines.divide(text, edit mistakes)
  for lines in contents.components {
    defined = definition.read(lines, edit scope, edit mistakes)
    if not defined.is_base { offered.push(defined) }
  }

  if excess(offered) is some(too_many) {
    mistakes.push(too_many)
  } else if variants_of(offered, edit mistakes) is some(variants) and mistakes.is_empty() {
    if variants.is_empty() { fail Refusal { mistakes: [offers_nothing] } }
    components = offered.map(it => it.component)
    return Catalog { text, families: contents.families, components, variants }
  }

  fail Refusal { mistakes: mistakes.sorted_by(it => it.line else 0) }
}

spec fn total(offered: [Definition]) -> Int {
  offered.sum(it => options.product(it.component.options.offered))
}

// The combinations are counted without being listed, since there may be any number of them.
fn excess(offered: [Definition]) -> Mistake? {
  claim if result is none { total(offered) <= 2000 }

  var room = max_combinations
  for at, defined in offered {
    invariant 0 <= room == 2000 - total(offered[..at])

    room -= defined.component.options.count_up_to(room) else {
      problem = "takes the catalog over 2,000 combinations, counted before bans."
      return Mistake { line: defined.line, word: defined.component.name, problem }
    }
  }

  none
}

// It's none if any component's styles are broken.
fn variants_of(offered: [Definition], edit mistakes: List<Mistake>) -> List<Variant>? {
  claim if result is some(variants) { are_those_of(variants, offered) }

  var variants = List<Variant>(), victims = Map<Complaint, Set<Text>>(), is_whole = true
  for at, defined in offered {
    invariant if is_whole { are_those_of(variants, offered[..at]) }

    component = defined.component
    found = variant.all_of(component) catch _ {
      for complaint in complaints(defined) {
        victims.get_or_insert(complaint, Set<Text>()).add(component.name)
      }

      is_whole = false
      continue
    }

    if found.is_empty() and not defined.excuses.cover(:nothing_permitted) {
      problem = "permits nothing, since every combination of its options is banned."
      mistakes.push(Mistake { line: defined.line, word: component.name, problem })
    }

    variants += found
  }

  for complaint, names in victims {
    components = listed(first_few(names.keys(), max_components_named), "and")
    problem = "{complaint.verdict} in {components}{complaint.reason}."
    mistakes.push(Mistake { line: complaint.line, word: complaint.word, problem })
  }

  if is_whole { variants } else { none }
}

spec fn are_those_of(variants: [Variant], offered: [Definition]) -> Bool {
  variants.size <= total(offered)
    and (every defined in offered { has_all_of(variants, defined.component) })
    and every variant in variants {
      any it in offered { identical(variant.component, it.component) }
    }
}

// One setting can break many components, so it's listed once with their names.
data Complaint { line: Int, word: Text, verdict: Text, reason: Text = "" }

fn complaints(defined: Definition) -> List<Complaint> {
  component = defined.component
  component.options.permitted()
    .flat_map(combination => component.styles.faults(combination))
    .filter(fault => not (fault is :unknown(_) and defined.excuses.cover(:missing_shared_value)))
    .map(complaint_of)
}

fn complaint_of(fault: Broken) -> Complaint {
  (setting, verdict, reason): (Setting, Text, Text) = match fault {
    :unknown(at) => (at, "names a shared value that's missing", "")
    :circular(at) => (at, "is circular", "")
    :unsuitable(property, start, end) => {
      route = if end == start {
        ""
      } else {
        "it comes to “{shortened(end.word)}” on line {end.line}, and "
      }

      (start, "is unsuitable", ", since {route}{property.name} takes {property.limits()}")
    }
  }

  Complaint { line: setting.line, word: shortened(setting.word), verdict, reason }
}
