// Pastes that are built from parts, so that the right reading is known without parsing them.
import ../looks/property { State }
import ./css_reader { Reading }
import ./readings { spelled, three_declarations }

// Each of these names one element, whatever is in its brackets.
table Element | css: Str {
  class       | ".btn"
  tag         | "svg"
  any         | "*"
  classes     | "a.cta.wide"
  attribute   | `[class~="a > b, c"]`
  escaped     | `.c\+\+`
}

table Combinator | css: Str {
  space          | " "
  new_line       | "\n\t"
  child          | ">"
  spaced_child   | " > "
  next           | "+"
  later          | " ~ "
}

data Step { combinator: Combinator, element: Element }
data Chain { first: Element, steps: List<Step> } where steps.size <= 3

fn Chain.css(self) -> Text {
  @first.css + @steps.map(step => "{step.combinator.css}{step.element.css}").join("")
}

type Form = flat | listed | nested | nested_with_ampersand | nested_in_a_list

// A rule for something that's at least one step further than the button.
data InnerRule { combinator: Combinator, chain: Chain, form: Form, state: Suffix, is_first: Bool }

table Suffix | css: Str         | declaration: Str {
  rest       | ""               | "height: 20px"
  hovered    | ":hover"         | "background: pink"
  focused    | ":focus-visible" | "outline: none"
  disabled   | ":disabled"      | "opacity: .9"
}

fn InnerRule.css(self, button: Str) -> Text {
  path = "{@combinator.css}{@chain.css()}{@state.css}"
  block = "\{ {@state.declaration} }"
  match @form {
    :flat => "{button}{path} {block}"
    :listed => "{button}{path}, {button} i {block}"
    :nested => "{button} \{ {path} {block} }"
    :nested_with_ampersand => "{button} \{ &{path} {block} }"
    :nested_in_a_list => "{button} b, {button} \{ & i, {path} {block} }"
  }
}

test "the button's rules are read, and all that's inside it is listed" (
  button: Chain,
  inner_rules: List<InnerRule>,
  is_listed: Bool,
) {
  selector = if is_listed { "{button.css()} em, {button.css()}" } else { button.css() }
  own = "{selector} \{ height: 44px; &:hover \{ background: red } }"
  before = inner_rules.filter(rule => rule.is_first)
  after = inner_rules.filter(rule => not rule.is_first)
  blocks = before.map(it => it.css(button.css())) + [own] + after.map(it => it.css(button.css()))

  css = blocks.join("\n")
  expect spelled(css) == "height:44 hover_fill:#ff0000"
  expect css_reader.read(css).skipped == (before + after).map(rule => Text(rule.state.declaration))
}

// `state` is the one that a button has to be in, which is :rest for a part that names no state.
table Part           | css: Str                     | state: State {
  hover              | ":hover"                     | :hovered
  focus              | ":focus"                     | :focused
  focus_visible      | ":focus-visible"             | :focused
  disabled           | ":disabled"                  | :disabled
  disabled_attribute | "[disabled]"                 | :disabled
  disabled_class     | ".disabled"                  | :disabled
  disabled_modifier  | ".btn--disabled"             | :disabled
  camel_case         | ".isDisabled"                | :disabled
  aria               | `[aria-disabled="true"]`     | :disabled
  aria_single_quoted | "[ aria-disabled = 'true' ]" | :disabled
  aria_unquoted      | "[aria-disabled=true]"       | :disabled
  aria_false         | `[aria-disabled="false"]`    | :rest
  disabled_prefix    | ".disabled-look"             | :rest
  hover_class        | ".hover"                     | :rest
  quoted             | `[href$=".disabled"]`        | :rest
  quoted_state       | `[title="a:hover"]`          | :rest
  escaped_state      | `.group\:focus`              | :rest
  longer_attribute   | "[disabled-focusable]"       | :rest
}

type Parts = List<Part> where it.size <= 3

// The state that a rule is for, if the page shows it.
fn expected_state(required: [Part], negated: [Part]) -> State? {
  states = required.map(part => part.state)
  if states.has(:focused) and negated.has(:focus_visible) { return none }
  if [State.disabled, :hovered, :focused].first_where(it => states.has(it)) is some(state) {
    return state
  }

  // The sample may or may not have a class that's ruled out, but at rest it's in no other state.
  if negated.all(part => part.state != :rest) { :rest } else { none }
}

test "a rule sets the properties of its own state, and no others" (
  required: Parts,
  negated: Parts,
  is_one_negation: Bool,
  is_negation_first: Bool,
  is_nested: Bool,
) {
  wanted = required.map(part => part.css).join("")
  unwanted = if is_one_negation and not negated.is_empty() {
    ":NOT( {negated.map(part => part.css).join(", ")} )"
  } else {
    negated.map(part => ":not({part.css})").join("")
  }

  (first, second) = if is_negation_first { (unwanted, wanted) } else { (wanted, unwanted) }
  rule = if is_nested {
    ".btn{first} \{ &{second} {three_declarations} }"
  } else {
    ".btn{first}{second} {three_declarations}"
  }

  expect spelled(rule) == match expected_state(required, negated) {
    some(:rest) => "fill:#ff0000"
    some(:hovered) => "hover_fill:#ff0000"
    some(:focused) => "ring_width:0"
    some(:disabled) => "opacity:90"
    none => ""
  }

  reading = css_reader.read(rule)
  expect reading.values.size + reading.skipped.size == 3
}

// Each of these is false of the buttons that the page draws, or is about some other box.
table Unshown  | css: Str {
  active       | ":active"
  checked      | ":checked"
  visited      | ":VISITED"
  unknown      | ":hovering"
  with_a_child | ":has(> :disabled, :hover)"
  wrapped      | ":is(:active, :target)"
  before       | ":before"
  after        | "::after"
  first_letter | ":first-letter"
}

test "a rule that asks for something that the page doesn't show sets nothing, in any state" (
  before: Parts,
  unshown: Unshown,
  after: Parts,
  is_nested: Bool,
  listed_with: Part?,
) {
  (first, second) = (before.map(part => part.css).join(""), after.map(part => part.css).join(""))
  rule = if is_nested {
    ".btn{first} \{ &{unshown.css}{second} {three_declarations} }"
  } else {
    ".btn{first}{unshown.css}{second} {three_declarations}"
  }

  expect css_reader.read(rule).values.is_empty() and css_reader.read(rule).skipped.size == 3

  // In a list, it doesn't hide or change the state that another member names.
  if listed_with is some(part) and part.state != :rest {
    expect css_reader.read(".btn{first}{unshown.css}{second}, .btn{part.css} {three_declarations}")
      == css_reader.read(".btn{part.css} {three_declarations}")
  }
}

table Priority | css: Str {
  normal       | ""
  important    | " !important"
  spelled_out  | "! IMPORTANT "
}

// The shorthand sets the color too, which has its own winner.
data Contender { width: Width, is_shorthand: Bool, priority: Priority }
type Width = Int where 1 <= it <= 4

fn winner(contenders: [Contender]) -> Contender? {
  contenders.last_where(it => it.priority != :normal) else contenders.last()
}

test "each property has its last important value, or else its last" (contenders: List<Contender>) {
  rules = contenders.map(it => {
    value = if it.is_shorthand {
      "border: {it.width}px solid #00000{it.width}"
    } else {
      "border-width: {it.width}px"
    }

    ".btn \{ {value}{it.priority.css} }"
  })

  width = winner(contenders).map(it => "border_width:{it.width}") else ""
  shorthands = contenders.filter(it => it.is_shorthand)
  color = winner(shorthands).map(it => " border_color:#00000{it.width}") else ""
  css = rules.join("\n")
  expect spelled(css) == width + color and css_reader.read(css).skipped.is_empty()
}

// What each gives the button at rest and hovered. Some give the same value in other words.
table Written  | css: Str                 | at_rest: Str                          | hovered: Str {
  red          | "background: red"        | "fill:#ff0000"                        | "hover_fill:#ff0000"
  red_again    | "Background-Color:#F00"  | "fill:#ff0000"                        | "hover_fill:#ff0000"
  blue         | "background: blue"       | "fill:#0000ff"                        | "hover_fill:#0000ff"
  border       | "border: 1px solid red"  | "border_width:1 border_color:#ff0000" | ""
  no_border    | "border: none"           | "border_width:0"                      | ""
  rounded_off  | "border-width: 1.2px"    | "border_width:1"                      | ""
  border_color | "border-color: blue"     | "border_color:#0000ff"                | ""
  too_wide     | "border: 9px solid blue" | ""                                    | ""
  unknown      | "margin: 0"              | ""                                    | ""
}

table Place | css: Str           | is_at_rest: Bool | is_hovered: Bool {
  button    | ".btn"             | true             | false
  page      | "body"             | true             | false
  hovered   | ".btn:hover"       | false            | true
  both      | ".btn, .btn:hover" | true             | true
  pressed   | ".btn:active"      | false            | false
  icon      | ".btn svg"         | false            | false
}

data Pasted { place: Place, written: Written, priority: Priority }

fn Pasted.text(self) -> Text { "{@written.css}{@priority.css}".trim() }

fn Pasted.values(self) -> List<Text> {
  at_rest = if @place.is_at_rest { @written.at_rest } else { "" }
  hovered = if @place.is_hovered { @written.hovered } else { "" }
  "{at_rest} {hovered}".words().list().map(word => Text(word))
}

test "each declaration is read, or else is listed as left out or as overruled" (all: List<Pasted>) {
  var winners = Map<Text, Text>()
  for pasted in all.sorted_by(it => it.priority != :normal) {
    for value in pasted.values() { winners[value.cut(':').0] = value }
  }

  rules = all.map(it => "{it.place.css} \{ {it.text()} }")
  css = ".btn \{} {rules.join("\n")}"
  reading = css_reader.read(css)
  expect spelled(css).words().list().map(it => Text(it)).sorted() == winners.values().sorted()
  expect reading.skipped == all.filter(it => it.values().is_empty()).map(it => it.text())
  losers = all.filter(it => it.values().any(value => winners.get(value.cut(':').0) != value))
  expect reading.overruled == losers.map(it => it.text())
}

type Edge = border | outline
type LineStyle = solid | hidden | dotted | dashed | double | auto | initial

// A rule, which turns its edge off if it has no width.
data EdgeRule { edge: Edge, width: Width?, state: Suffix, priority: Priority }

fn edges_read(rules: [EdgeRule], off: Str) -> Reading {
  blocks = rules.map(it => {
    value = it.width.map(width => ": {width}px solid red") else off
    ".btn{it.state.css} \{ {it.edge.name}{value}{it.priority.css} }"
  })

  css_reader.read(blocks.join("\n"))
}

test "a style of none is read as its shorthand is, and any other is left out" (
  rules: List<EdgeRule>,
  other: LineStyle,
) {
  (short, long) = (edges_read(rules, ": NONE"), edges_read(rules, "-style: NONE"))
  expect long.values == short.values
  expect long.skipped.map(it => it.replace("-style", "")) == short.skipped
  expect long.overruled.map(it => it.replace("-style", "")) == short.overruled

  styled = edges_read(rules, "-style: {other.name}")
  expect styled.values == edges_read(rules.filter(it => it.width is not none), "").values
  expect styled.skipped.count(it => it.contains("-style")) == rules.count(it => it.width is none)
}

// `typeface` is what the name itself says, if anything.
table Font | css: Str             | typeface: Str? {
  inter    | "Inter"              | none
  corsiva  | `"Monotype Corsiva"` | none
  monoton  | "Monoton"            | none
  sansita  | "'Sansita One'"      | none
  roboto   | `"Roboto Mono"`      | "mono"
  noto     | "Noto Sans Mono"     | "mono"
  open     | "'Open Sans'"        | "sans"
  pt       | `"PT Serif"`         | "serif"
  variable | "var(--font-mono)"   | "mono"
}

table Generic  | css: Str       | typeface: Str {
  sans_serif   | "sans-serif"   | "sans"
  system       | "system-ui"    | "sans"
  serif        | "serif"        | "serif"
  ui_serif     | "ui-serif"     | "serif"
  monospace    | "monospace"    | "mono"
  ui_monospace | "ui-monospace" | "mono"
}

test "a list of fonts is known by its first, or else by its first generic family" (
  fonts: List<Font>,
  generics: List<Generic>,
) {
  list = (fonts.map(it => Text(it.css)) + generics.map(it => Text(it.css))).join(", ")
  expected = fonts.first()?.typeface else generics.first()?.typeface
  expect spelled("font-family: {list}") == (expected.map(it => "typeface:{it}") else "")
}
