// What a pasted rule's selector says about the element and the state that the rule is for.
import html/css_syntax
import ./property { State }

const comma = ascii_set(",")
const ampersand = ascii_set("&")
const combinators = ascii_set(" \t\r\n>+~")

// `elements` is how many it names, counting those of the rules that it's nested in.
pub data Selector { text: Text, elements: Int }

// A list counts as its shortest member, and the longer ones are dropped, since they aren't the
// button's. Outside any rule, `parent_elements` is 0.
pub fn read(written: Str, parent_elements: Int) -> Selector {
  members = css_syntax.split_outside(written, comma).filter(member => not member.is_empty())
  elements = members.map(it => elements_in(it, parent_elements)).min() else max(parent_elements, 1)
  shortest = members.filter(it => elements_in(it, parent_elements) == elements)
  Selector { text: shortest.join(", "), elements }
}

fn elements_in(member: Str, parent_elements: Int) -> Int {
  parts = css_syntax.split_outside(member, combinators)
  own = parts.count(part => not part.is_empty())

  // Outside any rule, a selector such as "& svg" or "> svg" is relative to the bare declarations.
  parent = max(parent_elements, 1)
  if parts.first() == "" { return parent + own }
  if css_syntax.find_outside(member, ampersand) < member.size { return parent + own - 1 }
  parent_elements + own
}

// It's none for a state that the page doesn't show, such as :active, and inside an @media.
pub fn state_of(selector: Str) -> State? {
  plain = selector.lower_ascii().replace(":not(:disabled)", "")
  if plain.has('@') or plain.contains("::") { return none }
  if plain.contains(":disabled") or plain.contains("[disabled") { return :disabled }
  if plain.contains(":hover") { return :hovered }
  if plain.contains(":focus") { return :focused }
  if plain.has(':') { none } else { :rest }
}
