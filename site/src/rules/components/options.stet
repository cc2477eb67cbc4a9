// A component's options, and the combinations of them that it permits.

// `place` is the option's among the component's, and so the choice's in any combination. A child
// keeps its parent's places. With it, a choice is found at once however many options there are.
pub data Choice { place: Int, option: Text, value: Text }

pub data Option { name: Text, choices: List<Choice> }

pub fn option_at(place: Int, name: Str, values: [Text]) -> Frozen<Option> {
  Frozen.of(Option { name, choices: values.map(value => Choice { place, option: name, value }) })
}

// Choices that can't all be made together.
pub data Ban { choices: List<Choice>, reason: Text }

// They're frozen so that a child shares those that it inherits.
pub data Options { offered: List<Frozen<Option>> = [], bans: List<Frozen<Ban>> = [] }

// A combination has one choice for each option, in the order of the options.
pub fn Options.permits(self, combination: [Choice]) -> Bool {
  claim result == (is_complete(combination, @offered) and not is_banned(combination, @bans))

  answers(combination, @offered) and not @bans.any(ban => includes(combination, ban.choices))
}

spec fn is_complete(combination: [Choice], options: [Frozen<Option>]) -> Bool {
  combination.size == options.size and is_in_place(combination) and every at, option in options {
    combination[at].option == option.name and option.choices.has(combination[at])
  }
}

pub spec fn is_in_place(combination: [Choice]) -> Bool {
  every at, choice in combination { choice.place == at }
}

spec fn is_banned(combination: [Choice], bans: [Frozen<Ban>]) -> Bool {
  any ban in bans {
    every choice in ban.choices { combination.has(choice) }
  }
}

pub fn includes(combination: [Choice], choices: [Choice]) -> Bool {
  claim if is_in_place(combination) {
    result == every choice in choices { combination.has(choice) }
  }

  choices.all(choice => combination.get(choice.place) == choice)
}

pub fn with_choice(combination: [Choice], choice: Choice) -> List<Choice> {
  combination.map(made => if made.option == choice.option { choice } else { made })
}

fn answers(combination: [Choice], options: [Frozen<Option>]) -> Bool {
  if combination.size != options.size { return false }
  for at, option in options {
    choice = combination[at]
    if choice.place != at or choice.option != option.name or not option.choices.has(choice) {
      return false
    }
  }

  true
}

pub fn Options.permitted(self) -> List<List<Choice>> {
  claim every combination in result { @permits(combination) }
  claim result.size <= product(@offered)

  // None is missed.
  claim every combination: List<Choice> {
    if @permits(combination) { result.has(combination) }
  }

  @combinations().filter(combination => @permits(combination))
}

// Every combination, banned or not. The last option changes fastest.
pub fn Options.combinations(self) -> List<List<Choice>> {
  claim result.size == product(@offered)
  claim every combination: List<Choice> {
    if is_complete(combination, @offered) { result.has(combination) }
  }

  var found: List<List<Choice>> = [[]]
  for at, option in @offered {
    // Every way to answer the options so far has been found.
    invariant every start: List<Choice> {
      if is_complete(start, @offered[..at]) { found.has(start) }
    }

    found = followed_by_each(found, option.choices)

    // Each longer combination is a shorter one with one more choice.
    prove every longer: List<Choice> {
      if is_complete(longer, @offered[..at + 1]) { found.has(longer) }
    } by {
      prove is_complete(longer[..at], @offered[..at])
    }
  }

  found
}

fn followed_by_each(take starts: List<List<Choice>>, choices: [Choice]) -> List<List<Choice>> {
  claim result.size == old starts.size * choices.size
  claim every start in old starts {
    every choice in choices { result.has(start + [choice]) }
  }

  [only] = choices else return starts.flat_map(start => choices.map(choice => start + [choice]))

  // The limit on combinations allows thousands of options with one value, so those copy nothing.
  for edit start in starts { start.push(only) }
  starts
}

// How many combinations there are, banned or not. It's none if that's over the limit.
pub fn Options.count_up_to(self, limit: Int) -> Int? {
  claim if result is some(count) { count == product(@offered) and 0 <= count <= limit }

  var count = 1
  for option in @offered { count = try count.checked_mul(option.choices.size) }

  if count <= limit { count } else { none }
}

pub spec fn product(options: [Frozen<Option>]) -> Int {
  claim result >= 0

  last = options.last() else return 1
  product(options[..options.size - 1]) * last.choices.size
}

// Says why a combination isn't permitted, if a ban is the cause.
pub fn Options.objection(self, combination: [Choice]) -> Text? {
  @bans.first_where(ban => includes(combination, ban.choices))?.reason
}

// A child keeps its parent's options and bans. Declaring an option again replaces its values.
pub fn Options.extended(self, own: Options) -> Options {
  claim every ban in @bans { result.bans.has(ban) }
  claim every ban in own.bans { result.bans.has(ban) }
  claim every ban in result.bans { @bans.has(ban) or own.bans.has(ban) }

  // No option is lost, and a value that the child has dropped doesn't come back.
  claim every option in @offered {
    any it in result.offered { it.name == option.name }
  }

  claim every option in own.offered {
    any it in result.offered { it.name == option.name }
  }

  claim every option in result.offered {
    own.offered.has(option)
      or (@offered.has(option) and every it in own.offered { it.name != option.name })
  }

  inherited =
    @offered.map(option => own.offered.first_where(it => it.name == option.name) else option)
  added = own.offered.filter(option => not @offered.any(it => it.name == option.name))
  Options { offered: inherited + added, bans: @bans + own.bans }
}

// The harm: nobody is handed a value that the component lacks, or a pairing that it forbids.
pub proof fn permitted_is_safe_to_use(options: Options, combination: [Choice]) {
  require options.permits(combination)
  claim every choice in combination {
    any option in options.offered { option.name == choice.option and option.choices.has(choice) }
  }

  claim every ban in options.bans {
    any choice in ban.choices { not combination.has(choice) }
  }
}
