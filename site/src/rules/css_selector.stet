// What a pasted rule's selector says about the element and the state that the rule is for.
import html/css_syntax
import ./property { State }

const comma = ascii_set(",")
const closing_bracket = ascii_set(")")
const ampersand = ascii_set("&")
const combinators = ascii_set(" \t\r\n>+~")

// `elements` is how many it names, counting those of the rules that it's nested in.
pub data Selector { text: Text, elements: Int }

// A list counts as its shortest member, and the longer ones are dropped, since they aren't the
// button's. Outside any rule, `parent_elements` is 0.
pub fn read(written: Str, parent_elements: Int) -> Selector {
  members = css_syntax.split_outside(written, comma).filter(member => not member.is_empty())
  elements = members.map(it => elements_in(it, parent_elements)).min() else max(parent_elements, 1)
  shortest = members.filter(it => elements_in(it, parent_elements) == elements)
  Selector { text: shortest.join(", "), elements }
}

fn elements_in(member: Str, parent_elements: Int) -> Int {
  parts = css_syntax.split_outside(member, combinators)
  own = parts.count(part => not part.is_empty())

  // Outside any rule, a selector such as "& svg" or "> svg" is relative to the bare declarations.
  parent = max(parent_elements, 1)
  if parts.first() == "" { return parent + own }
  if css_syntax.find_outside(member, ampersand) < member.size { return parent + own - 1 }
  parent_elements + own
}

// It's none for a state that the page doesn't show, such as :active, and inside an @media.
pub fn state_of(selector: Str) -> State? {
  (required, negated) = split_negations(selector.lower_ascii())
  if required.has('@') or required.contains("::") { return none }

  // The page's Focused state is keyboard focus.
  if required.contains(":focus") and negated.any(it => it.contains(":focus-visible")) {
    return none
  }

  if named_state(required) is some(state) { return state }
  if not required.has(':') and negated.all(is_false_at_rest) { :rest } else { none }
}

// Gives the selector without its :not(…), and each selector that was inside one.
fn split_negations(selector: Str) -> (Text, List<Text>) {
  var required = "", negated = List<Text>(), rest = selector
  loop {
    (before, after) = rest.cut_text(":not(")
    required.add(before)
    opened = after else return (required, negated)
    (inside, following) = css_syntax.cut_outside(opened, closing_bracket)
    for member in css_syntax.split_outside(inside, comma) { negated.push(member) }
    rest = following else ""
  }
}

fn is_false_at_rest(selector: Str) -> Bool {
  named_state(selector) is not none and not selector.contains(":not(")
}

fn named_state(selector: Str) -> State? {
  if names_disabled(selector) { return :disabled }
  if selector.contains(":hover") { return :hovered }
  if selector.contains(":focus") { :focused } else { none }
}

fn names_disabled(selector: Str) -> Bool {
  unquoted = selector.replace("\"", "").replace("'", "").replace(" ", "")
  [":disabled", "[disabled", "[aria-disabled=true"].any(it => unquoted.contains(it))
    or has_disabled_class(selector)
}

// In Sass, "&--disabled" adds to the name of its parent's class.
fn has_disabled_class(selector: [u8]) -> Bool {
  var at = 0
  while at < selector.size {
    if selector[at] is '.' | '&' {
      rest = selector[at + 1..]
      if rest[..css_syntax.name_size(rest)].ends_with("disabled") { return true }
    }

    at = css_syntax.skip_token(selector, at)
  }

  false
}
