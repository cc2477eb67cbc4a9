// Works out a final look from inherited rules and shared values, and records how it got there.
import ./look { Look }
import ./options { Choice, includes }
import ./paint
import ./property { Property, Value }

// `hover_shade` stands for the usual shade of whatever the fill turns out to be.
pub type Term = exactly(Value) | shared(Text) | hover_shade

pub data Declaration { property: Property, term: Term }

// A rule applies to the combinations that include all of `when`. `owner` names its component.
pub data Rule { owner: Text = "", when: List<Choice>, declarations: List<Declaration> }

// A later rule beats an earlier one.
pub data Styles { shared: Map<Text, Term> = Map(), rules: List<Rule> = [] }

pub data Source { owner: Text, when: List<Choice> }

// `sources` has each rule that set the property, with the winner last. `through` has the shared
// values that the winner led through.
pub data Trace {
  property: Property,
  value: Value,
  sources: List<Source>,
  through: List<Text>,
  is_shade: Bool,
}

pub type Broken = unknown(Text) | circular(Text) | unsuitable(Property)

// A child's rules come after its parent's. If it redefines a shared value, that changes the rules
// that it inherits too.
pub fn Styles.extended(self, own: Styles) -> Styles {
  claim result.rules == @rules + own.rules
  claim every name: Text {
    result.shared.get(name) == (own.shared.get(name) else @shared.get(name))
  }

  var shared = @shared
  for name, term in own.shared { shared[name] = term }
  Styles { shared, rules: @rules + own.rules }
}

pub fn Styles.look(self, combination: [Choice]) -> Look {
  // What's drawn is what the origins explain, and is within each property's limits.
  claim if succeeds {
    every property: Property {
      result.get(property) == @trace(combination, property).value
        and property.accepts(result.get(property))
    }
  }

  var look = Look {}
  for property in Property.all { look.set(property, @trace(combination, property).value) }
  look
}

pub fn Styles.trace(self, combination: [Choice], property: Property) -> Trace {
  claim if succeeds { property.accepts(result.value) }

  // The value is at the end of the shared values that the winning declaration leads through.
  spec start = winning_term(@rules, combination, property)
  claim if succeeds {
    every at, name in result.through {
      @term_after(start, result.through[..at]) == some(:shared(name))
    }
  }

  claim if succeeds {
    @term_after(start, result.through)
      == some(if result.is_shade { :hover_shade } else { :exactly(result.value) })
  }

  var sources = List<Source>(), term = Term.exactly(Look {}.get(property))
  for at, rule in @rules {
    invariant term == winning_term(@rules[..at], combination, property)

    if not includes(combination, rule.when) { continue }
    declaration = rule.declarations.last_where(it => it.property == property) else continue
    sources.push(Source { owner: rule.owner, when: rule.when })
    term = declaration.term
  }

  var through = List<Text>()
  while term is :shared(name) {
    invariant @term_after(start, through) == some(term)

    if through.has(name) { fail Broken.circular(name) }
    through.push(name)
    term = @shared.get(name) else fail Broken.unknown(name)
  }

  value = if term is :exactly(exact) { exact } else { @shade_of_fill(combination, property) }
  if not property.accepts(value) { fail Broken.unsuitable(property) }
  Trace { property, value, sources, through, is_shade: term == :hover_shade }
}

// The last declaration of the property among the rules whose choices were all made, or else the
// default.
spec fn winning_term(rules: [Rule], combination: [Choice], property: Property) -> Term {
  rule = rules.last() else return :exactly(Look {}.get(property))
  if (every choice in rule.when { combination.has(choice) })
      and rule.declarations.last_where(it => it.property == property) is some(declaration) {
    declaration.term
  } else {
    winning_term(rules[..rules.size - 1], combination, property)
  }
}

spec fn Styles.term_after(self, start: Term, names: [Text]) -> Term? {
  if names.last() is some(name) { @shared.get(name) } else { start }
}

fn Styles.shade_of_fill(self, combination: [Choice], property: Property) -> Value fails Broken {
  // The fill can't be a shade of itself.
  if property == :fill { fail Broken.unsuitable(property) }
  :color(fill) = @trace(combination, :fill).value else fail Broken.unsuitable(:fill)
  :color(paint.hover_shade(fill))
}
