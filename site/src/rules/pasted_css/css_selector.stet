// What a pasted rule's selector says about the element and the states that the rule is for.
import html/css_syntax
import ../looks/property { State }

const comma = ascii_set(",")
const closing_bracket = ascii_set(")")
const closing_square_bracket = ascii_set("]")
const marks = ascii_set(".&[:")
const ampersand = ascii_set("&")
const combinators = ascii_set(" \t\r\n>+~")
const part_starts = ascii_set(".#&[: \t\r\n>+~")

// What a part of a selector asks of the button. `unshown` is something that the page never draws,
// such as :active, a pseudo-element or an @media. `unsure_at_rest` only rules out the button at
// rest, as :not(.primary) does.
pub type Condition = state(State) | no_keyboard_focus | unsure_at_rest | unshown

// How many elements it names and what each member of its list asks, counting the rules that it's
// nested in. The defaults are for what's outside any rule.
pub data Selector { elements: Int = 0, members: List<List<Condition>> = [[]] }

// A list counts as its shortest member, and the longer ones are dropped, since they aren't the
// button's.
pub fn read(written: Str, parent: Selector) -> Selector {
  list = css_syntax.split_outside(written, comma).filter(member => not member.is_empty())
  if list.is_empty() {
    return Selector { ..parent, elements: max(parent.elements, 1) }
  }

  elements = list.map(it => elements_in(it, parent.elements)).min() else panic("it has a member")
  var selector = Selector { elements, members: [] }
  for own in read_members(list.filter(it => elements_in(it, parent.elements) == elements)) {
    for outer in parent.members { selector.add_member(outer + own) }
  }

  selector
}

// Members that ask the same are kept once, or each level of nested lists would multiply them.
fn Selector.add_member(edit self, asked: [Condition]) {
  var member = List<Condition>()
  for condition in asked {
    if not member.has(condition) { member.push(condition) }
  }

  is_known = @members.any(it => it.size == member.size and has_all(it, member))
  if not is_known { @members.push(member) }
}

fn has_all<T: Equal>(items: [T], wanted: [T]) -> Bool { wanted.all(it => items.has(it)) }

data Member { parts: List<Part>, conditions: List<Condition> }

fn Member.is_at_rest(self) -> Bool { state_meeting(@conditions) == :rest }

// Beside members that aren't at rest, one that is only counts if one of those adds parts to it.
// That keeps `.btn:hover, .btn.active` from changing the button at rest.
fn read_members(list: [Str]) -> List<List<Condition>> {
  members = list.map(written => Member {
    parts: parts_of(written),
    conditions: conditions_of(written.lower_ascii()) catch TooDeep(_) { [:unshown] },
  })

  others = members.filter(member => not member.is_at_rest())
  members.map(member => {
    is_counted = not member.is_at_rest()
      or others.is_empty()
      or others.any(other => has_all(other.parts, member.parts))
    if is_counted { member.conditions } else { member.conditions + [:unsure_at_rest] }
  })
}

// A part is a tag, a class, an id, an attribute or a pseudo-class of one of a member's elements, or
// the combinator that leads to that element.
data Part { element: Int, text: Text }

fn parts_of(member: Str) -> List<Part> {
  // In a nested rule, "svg" is short for "& svg".
  whole: Text = if has_ampersand(member) { member } else { "& {member}" }
  var parts = List<Part>(), element = 0, rest = whole[..]
  while not rest.is_empty() {
    if combinators.has(rest[0]) { element += 1 }
    size = part_size(rest)
    parts.push(Part { element, text: plainly_spelled(rest[..size]) })
    rest = rest[size..]
  }

  parts
}

fn part_size(text: [u8]) -> Int {
  if combinators.has(text[0]) { return text.skip(0, combinators) }
  from = if text[0] == '[' {
    1 + css_syntax.find_outside(text[1..], closing_square_bracket)
  } else {
    css_syntax.skip_token(text, 0)
  }

  from + css_syntax.find_outside(text[from..], part_starts)
}

// Case matters in a class or an id, but not in a tag or a pseudo-class.
fn plainly_spelled(part: Str) -> Text {
  match part[0] {
    '.' | '#' | '&' => part
    '[' => unquoted(part)
    else => part.trim().lower_ascii()
  }
}

fn has_ampersand(member: Str) -> Bool { css_syntax.find_outside(member, ampersand) < member.size }

fn elements_in(member: Str, parent_elements: Int) -> Int {
  parts = css_syntax.split_outside(member, combinators)
  own = parts.count(part => not part.is_empty())

  // Outside any rule, a selector such as "& svg" or "> svg" is relative to the bare declarations.
  parent = max(parent_elements, 1)
  if parts.first() == "" { return parent + own }
  if has_ampersand(member) { return parent + own - 1 }
  parent_elements + own
}

pub fn Selector.states(self) -> List<State> {
  State.all.filter(state => @members.any(member => state_meeting(member) == state))
}

// It's none for a state that the page doesn't show.
fn state_meeting(conditions: [Condition]) -> State? {
  if conditions.has(:unshown) { return none }

  // The page's Focused state is keyboard focus.
  if conditions.has(:state(:focused)) and conditions.has(:no_keyboard_focus) { return none }

  named = [State.disabled, :hovered, :focused].first_where(it => conditions.has(:state(it)))
  if named is none and not conditions.has(:unsure_at_rest) { :rest } else { named }
}

// A list inside :is(…) has one state, and the members that name a state speak for it.
fn list_conditions(list: [Str]) -> List<Condition> fails TooDeep {
  members = list.map(member => conditions_of(member))
  stated = members.filter(it => state_meeting(it) is some(state) and state != :rest)
  (if stated.is_empty() { members } else { stated }).flat_map(it => it)
}

fn conditions_of(member: Str) -> List<Condition> fails TooDeep {
  max_depth 32

  var found = List<Condition>(), rest = member
  loop {
    at = next_mark(rest) else return found
    mark = rest[at]
    rest = rest[at + 1..]
    name = rest[..css_syntax.name_size(rest)]
    match mark {
      // In Sass, "&--disabled" adds to the name of its parent's class.
      '.' | '&' => if name.ends_with("disabled") { found.push(:state(:disabled)) }
      '[' => {
        (attribute, after) = css_syntax.cut_outside(rest, closing_square_bracket)
        if is_disabled_attribute(attribute) { found.push(:state(:disabled)) }
        rest = after else ""
      }
      else => if rest[name.size..].strip_prefix("(") is some(opened) {
        (inside, after) = css_syntax.cut_outside(opened, closing_bracket)
        found.extend(function_conditions(name, inside))
        rest = after else ""
      } else {
        found.push(pseudo_class(name))
      }
    }
  }
}

// It passes over strings and escapes.
fn next_mark(text: [u8]) -> Int? {
  var at = 0
  while at < text.size {
    if marks.has(text[at]) { return at }
    at = css_syntax.skip_token(text, at)
  }

  none
}

table pseudo_class(name: Str) -> Condition {
  "disabled"                                   => :state(:disabled)
  "hover"                                      => :state(:hovered)
  "focus" or "focus-visible" or "focus-within" => :state(:focused)
  "enabled"                                    => :unsure_at_rest
  else                                         => :unshown
}

fn function_conditions(name: Str, inside: Str) -> List<Condition> fails TooDeep {
  members = css_syntax.split_outside(inside, comma)
  match name {
    // These can hide another element, as in :is(.btn svg).
    "is" | "where" => list_conditions(members) + [:unsure_at_rest]
    "not" => members.flat_map(member => negated(member))
    else => [:unshown]
  }
}

fn negated(member: Str) -> List<Condition> fails TooDeep {
  var found = List<Condition>()
  if member.contains(":focus-visible") { found.push(:no_keyboard_focus) }
  is_false_at_rest = conditions_of(member).any(it => it is :state(_))
  if not is_false_at_rest { found.push(:unsure_at_rest) }
  found
}

fn is_disabled_attribute(attribute: Str) -> Bool {
  plain = unquoted(attribute)
  plain.cut('=').0 == "disabled" or plain.starts_with("aria-disabled=true")
}

fn unquoted(attribute: Str) -> Text {
  attribute.replace("\"", "").replace("'", "").replace(" ", "")
}
