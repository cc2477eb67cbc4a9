// Works out a final look from inherited rules and shared values, and records how it got there.
import ../looks/look { Look }
import ../looks/paint
import ../looks/property { Property, Value }
import ./options { Choice, includes, is_in_place }

// A shared value's name. `place` is its number among all of the catalog's, since thousands of
// components can each inherit thousands of them, and a list is far smaller and quicker than a Map.
pub data Name { place: Size, text: Text }

// `hover_shade` stands for the usual shade of whatever the fill turns out to be. `out_of_range` is
// a number that no property takes.
pub type Term = exactly(Value) | shared(Name) | hover_shade | out_of_range

// A term, and where it was written. `word` is all of one such as "fill:$action".
pub data Setting { term: Term, line: Int = 0, word: Text = "" }

pub data Assignment { property: Property, setting: Setting }

// A rule applies to the combinations that include all of `when`. `owner` names its component.
pub data Rule { owner: Text = "", when: List<Choice>, assignments: List<Assignment> }

// `shared` has each name's setting at its place. A later rule beats an earlier one. The rules are
// frozen so that a child shares those that it inherits.
pub data Styles { shared: List<Setting?> = [], rules: List<Frozen<Rule>> = [] }

pub data Source { owner: Text, when: List<Choice> }

// `sources` has each rule that set the property, with the winner last. `through` has the shared
// values that the winner led through.
pub data Trace {
  property: Property,
  value: Value,
  sources: List<Source>,
  through: List<Name>,
  is_shade: Bool,
}

// Each has the setting at fault. An unsuitable one is a rule's, and `end` is where that led.
pub type Broken =
  | unknown(Setting)
  | circular(Setting)
  | unsuitable(Property, start: Setting, end: Setting)

data Resolution { value: Value, through: List<Name>, is_shade: Bool }

// A child's rules come after its parent's. If it redefines a shared value, that changes the rules
// that it inherits too.
pub fn Styles.extended(self, own: Styles) -> Styles {
  claim result.rules == @rules + own.rules
  claim every name: Name {
    result.meaning(name) == (own.meaning(name) else @meaning(name))
  }

  shared = List.filled_by(max(@shared.size, own.shared.size), place => {
    setting_at(own.shared, place) else setting_at(@shared, place)
  })

  Styles { shared, rules: @rules + own.rules }
}

fn setting_at(shared: [Setting?], place: Int) -> Setting? { try shared.get(place) }

pub fn Styles.meaning(self, name: Name) -> Setting? { setting_at(@shared, name.place) }

pub fn Styles.share(edit self, name: Name, setting: Setting) {
  if name.place >= @shared.size { @shared.grow_by(name.place + 1 - @shared.size, none) }
  @shared[name.place] = setting
}

pub fn Styles.look(self, combination: [Choice]) -> Look {
  proved require is_in_place(combination)

  // What's drawn is what the origins explain, and is within each property's limits.
  claim if succeeds {
    every property: Property { result.get(property) == @trace(combination, property).value }
  }

  claim if succeeds {
    every property: Property { property.accepts(result.get(property)) }
  }

  winners = @winners(combination)
  var look = Look {}
  for property in Property.all { look.set(property, @resolve(winners, property).value) }
  look
}

// All that's wrong with a combination's look, where `look` stops at the first thing.
pub fn Styles.faults(self, combination: [Choice]) -> List<Broken> {
  winners = @winners(combination)
  var faults = List<Broken>()
  for property in Property.all {
    _ = @resolve(winners, property) catch fault { faults.push(fault) }
  }

  faults
}

pub fn Styles.trace(self, combination: [Choice], property: Property) -> Trace {
  proved require is_in_place(combination)
  claim if succeeds { property.accepts(result.value) }

  // The value is at the end of the shared values that the winning assignment leads through.
  spec start = winning_term(@rules, combination, property)
  claim if succeeds {
    every at, name in result.through {
      @term_after(start, result.through[..at]) == some(:shared(name))
    }
  }

  claim if succeeds {
    @term_after(start, result.through)
      == some(if result.is_shade { :hover_shade } else { :exactly(result.value) })
  }

  Resolution { value, through, is_shade } = @resolve(@winners(combination), property)
  sources = @rules
    .filter(rule => includes(combination, rule.when))
    .filter(rule => rule.assignments.any(it => it.property == property))
    .map(rule => Source { owner: rule.owner, when: rule.when })
  Trace { property, value, sources, through, is_shade }
}

// The setting that each property ends up with, in the order of the properties.
fn Styles.winners(self, combination: [Choice]) -> List<Setting> {
  claim result.size == Property.all.size
  claim if is_in_place(combination) {
    every property: Property {
      result[Int(property)].term == winning_term(@rules, combination, property)
    }
  }

  var winners = Property.all.map(property => Setting { term: :exactly(Look {}.get(property)) })
  for rule in @rules {
    if not includes(combination, rule.when) { continue }
    for assignment in rule.assignments { winners[Int(assignment.property)] = assignment.setting }
  }

  winners
}

fn Styles.resolve(self, winners: [Setting], property: Property) -> Resolution fails Broken {
  proved require winners.size == Property.all.size
  claim if succeeds { property.accepts(result.value) }

  spec first = winners[Int(property)].term
  claim if succeeds {
    every at, name in result.through {
      @term_after(first, result.through[..at]) == some(:shared(name))
    }
  }

  claim if succeeds {
    @term_after(first, result.through)
      == some(if result.is_shade { :hover_shade } else { :exactly(result.value) })
  }

  start = winners[Int(property)]
  var through = List<Name>(), setting = start
  while setting.term is :shared(name) {
    invariant @term_after(first, through) == some(setting.term)

    next = @meaning(name) else fail Broken.unknown(setting)

    // Only a circle can lead through more names than there are.
    if through.size == @shared.size { fail Broken.circular(@closing(name)) }
    through.push(name)
    setting = next
  }

  value: Value? = match setting.term {
    :exactly(exact) => exact
    // The fill can't be a shade of itself.
    :hover_shade if property != :fill => shade_of(@resolve(winners, :fill).value)
    else => none
  }

  if value is some(suitable) and property.accepts(suitable) {
    return Resolution { value: suitable, through, is_shade: setting.term == :hover_shade }
  }

  fail Broken.unsuitable(property, start, setting)
}

// Of the settings in a name's circle, the one that was written last, and so closed it.
fn Styles.closing(self, first: Name) -> Setting {
  var latest = @meaning(first) else panic("it's in the circle"), term = latest.term
  while term is :shared(name) and name.place != first.place and @meaning(name) is some(setting) {
    if (setting.line, setting.word[..]) > (latest.line, latest.word[..]) { latest = setting }
    term = setting.term
  }

  latest
}

fn shade_of(fill: Value) -> Value? {
  if fill is :color(color) { :color(paint.hover_shade(color)) } else { none }
}

// The last assignment of the property among the rules whose choices were all made, or else the
// default.
spec fn winning_term(rules: [Frozen<Rule>], combination: [Choice], property: Property) -> Term {
  rule = rules.last() else return :exactly(Look {}.get(property))
  if (every choice in rule.when { combination.has(choice) })
      and rule.assignments.last_where(it => it.property == property) is some(assignment) {
    assignment.setting.term
  } else {
    winning_term(rules[..rules.size - 1], combination, property)
  }
}

spec fn Styles.term_after(self, start: Term, names: [Name]) -> Term? {
  if names.last() is some(name) { @meaning(name)?.term } else { start }
}
