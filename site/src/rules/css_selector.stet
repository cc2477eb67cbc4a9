// What a pasted rule's selector says about the element and the state that the rule is for.
import html/css_syntax
import ./property { State }

const comma = ascii_set(",")
const closing_bracket = ascii_set(")")
const closing_square_bracket = ascii_set("]")
const marks = ascii_set(".&[:")
const ampersand = ascii_set("&")
const combinators = ascii_set(" \t\r\n>+~")

// What a part of a selector asks of the button. `unshown` is something that the page never draws,
// such as :active, a pseudo-element or an @media. `unsure_at_rest` only rules out the button at
// rest, as :not(.primary) does.
pub type Condition = state(State) | no_keyboard_focus | unsure_at_rest | unshown

// How many elements it names and what it asks, counting the rules that it's nested in. The defaults
// are for what's outside any rule.
pub data Selector { elements: Int = 0, conditions: List<Condition> = [] }

// A list counts as its shortest member, and the longer ones are dropped, since they aren't the
// button's.
pub fn read(written: Str, parent: Selector) -> Selector {
  lower = written.lower_ascii()
  members = css_syntax.split_outside(lower, comma).filter(member => not member.is_empty())
  elements = members.map(it => elements_in(it, parent.elements)).min() else max(parent.elements, 1)
  shortest = members.filter(it => elements_in(it, parent.elements) == elements)
  own = list_conditions(shortest) catch TooDeep(_) { [:unshown] }
  var conditions = parent.conditions
  for condition in own {
    if not conditions.has(condition) { conditions.push(condition) }
  }

  Selector { elements, conditions }
}

fn elements_in(member: Str, parent_elements: Int) -> Int {
  parts = css_syntax.split_outside(member, combinators)
  own = parts.count(part => not part.is_empty())

  // Outside any rule, a selector such as "& svg" or "> svg" is relative to the bare declarations.
  parent = max(parent_elements, 1)
  if parts.first() == "" { return parent + own }
  if css_syntax.find_outside(member, ampersand) < member.size { return parent + own - 1 }
  parent_elements + own
}

// It's none for a state that the page doesn't show.
pub fn Selector.state(self) -> State? { state_meeting(@conditions) }

fn state_meeting(conditions: [Condition]) -> State? {
  if conditions.has(:unshown) { return none }

  // The page's Focused state is keyboard focus.
  if conditions.has(:state(:focused)) and conditions.has(:no_keyboard_focus) { return none }

  named = [State.disabled, :hovered, :focused].first_where(it => conditions.has(:state(it)))
  if named is none and not conditions.has(:unsure_at_rest) { :rest } else { named }
}

// The members that name a state speak for a list. So it's only at rest if all of them are, which
// keeps `.btn:hover, .btn.active` from changing the button at rest.
fn list_conditions(list: [Str]) -> List<Condition> fails TooDeep {
  members = list.map(member => conditions_of(member))
  stated = members.filter(it => state_meeting(it) is some(state) and state != :rest)
  (if stated.is_empty() { members } else { stated }).flat_map(it => it)
}

fn conditions_of(member: Str) -> List<Condition> fails TooDeep {
  max_depth 32

  var found = List<Condition>(), rest = member
  loop {
    at = next_mark(rest) else return found
    mark = rest[at]
    rest = rest[at + 1..]
    name = rest[..css_syntax.name_size(rest)]
    match mark {
      // In Sass, "&--disabled" adds to the name of its parent's class.
      '.' | '&' => if name.ends_with("disabled") { found.push(:state(:disabled)) }
      '[' => {
        (attribute, after) = css_syntax.cut_outside(rest, closing_square_bracket)
        if is_disabled_attribute(attribute) { found.push(:state(:disabled)) }
        rest = after else ""
      }
      else => if rest[name.size..].strip_prefix("(") is some(opened) {
        (inside, after) = css_syntax.cut_outside(opened, closing_bracket)
        found.extend(function_conditions(name, inside))
        rest = after else ""
      } else {
        found.push(pseudo_class(name))
      }
    }
  }
}

// It passes over strings and escapes.
fn next_mark(text: [u8]) -> Int? {
  var at = 0
  while at < text.size {
    if marks.has(text[at]) { return at }
    at = css_syntax.skip_token(text, at)
  }

  none
}

table pseudo_class(name: Str) -> Condition {
  "disabled"                                   => :state(:disabled)
  "hover"                                      => :state(:hovered)
  "focus" or "focus-visible" or "focus-within" => :state(:focused)
  "enabled"                                    => :unsure_at_rest
  else                                         => :unshown
}

fn function_conditions(name: Str, inside: Str) -> List<Condition> fails TooDeep {
  members = css_syntax.split_outside(inside, comma)
  match name {
    // These can hide another element, as in :is(.btn svg).
    "is" | "where" => list_conditions(members) + [:unsure_at_rest]
    "not" => members.flat_map(member => negated(member))
    else => [:unshown]
  }
}

fn negated(member: Str) -> List<Condition> fails TooDeep {
  var found = List<Condition>()
  if member.contains(":focus-visible") { found.push(:no_keyboard_focus) }
  is_false_at_rest = conditions_of(member).any(it => it is :state(_))
  if not is_false_at_rest { found.push(:unsure_at_rest) }
  found
}

fn is_disabled_attribute(attribute: Str) -> Bool {
  unquoted = attribute.replace("\"", "").replace("'", "").replace(" ", "")
  unquoted.cut('=').0 == "disabled" or unquoted.starts_with("aria-disabled=true")
}
