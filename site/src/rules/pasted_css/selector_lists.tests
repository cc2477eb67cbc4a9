// Lists of selectors that are built from parts, each compared with its members read by themselves.
import ./css_reader { PastedValue }
import ./readings { three_declarations }

fn values_for(selector: Str) -> List<PastedValue> {
  css_reader.read("{selector} {three_declarations}").values
}

fn at_rest(found: [PastedValue]) -> List<PastedValue> {
  found.filter(it => it.property.state == :rest)
}

// Several of these begin alike, though they're different elements.
table Name | css: Str {
  btn      | ".btn"
  link     | ".btn-link"
  capital  | ".Btn"
  escaped  | `.btn\:wide`
  tag      | "button"
}

table Part     | css: Str {
  active_class | ".active"
  id           | "#buy"
  attribute    | `[title=".active, :hover"]`
  not_disabled | ":not(:disabled)"
  not_active   | ":not(.active)"
  hover        | ":hover"
  focus        | ":focus-visible"
  disabled     | ".disabled"
  visited      | ":visited"
  before       | "::before"
}

data Member { name: Name, parts: List<Part> } where parts.size <= 3

fn Member.css(self) -> Text { @name.css + @parts.map(part => part.css).join("") }

fn Member.is_at_rest(self) -> Bool { not at_rest(values_for(@css())).is_empty() }

fn Member.adds_to(self, other: Member) -> Bool {
  @name == other.name and other.parts.all(part => @parts.has(part))
}

fn expect_read_by_members(members: [Member]) {
  others = members.filter(member => not member.is_at_rest())
  counted = members.filter(member => {
    not member.is_at_rest() or others.is_empty() or others.any(it => it.adds_to(member))
  })

  expected = counted.flat_map(member => values_for(member.css()))
  list = members.map(member => member.css()).join(", ")
  reading = css_reader.read("{list} {three_declarations}")
  expect (list, reading.values.filter(it => not expected.has(it))) == (list, [])
  expect (list, expected.filter(it => not reading.values.has(it))) == (list, [])

  expect reading.skipped.size == 3 - Set.of(expected.map(it => Text(it.property.css))).size
}

test "a list sets what its members do, apart from one at rest that no other adds to" (
  first: Member,
  others: List<Member>,
) {
  expect_read_by_members([first] + others)
}

test "that holds for every pair of short members" {
  choices: List<List<Part>> = [[], [:active_class, :hover], [:hover, :active_class]]
  members = Name.all.flat_map(name => {
    (choices + Part.all.map(part => List.filled(1, part))).map(parts => Member { name, parts })
  })

  for first in members {
    for second in members { expect_read_by_members([first, second]) }
  }
}

table OwnState | css: Str {
  hover        | ":hover"
  loud_hover   | ":HOVER:not([disabled])"
  focus        | ":focus"
  keyboard     | ":focus-visible"
  disabled     | ":disabled"
  attribute    | `[aria-disabled="true"]`
  class        | ".is-disabled"
}

// The same ancestors, written in two ways.
table Ancestors | css: Str   | respelled: Str {
  nothing       | ""         | ""
  descendant    | ".hero "   | ".hero\n  "
  child         | "nav>"     | "NAV > "
  several       | "a ~ b c+" | "a~b c + "
}

type Form = flat | reversed | nested | with_a_nested_rule

test "listing a selector's own state beside it never changes what it gives at rest" (
  ancestors: Ancestors,
  member: Member,
  state: OwnState,
  place: u8,
) {
  var parts = member.parts.map(part => Text(part.css))
  parts.insert(Int(place) % (parts.size + 1), state.css)
  plain = "{ancestors.css}{member.css()}"
  stated = "{ancestors.respelled}{member.name.css}{parts.join("")}"
  for form in Form.all {
    (alone, listed) = match form {
      :flat => (plain, "{plain}, {stated}")
      :reversed => (plain, "{stated}, {plain}")
      :nested => ("{plain} \{ &", "{plain} \{ &, &{state.css}")
      :with_a_nested_rule => ("{plain} \{ &", "{plain}, {stated} \{ &")
    }

    expect (listed, at_rest(values_for(listed))) == (listed, at_rest(values_for(alone)))
  }
}
