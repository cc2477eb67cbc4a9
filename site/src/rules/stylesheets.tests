// Pastes that are built from parts, so that the right reading is known without parsing them.
import ./css_reader { Reading }

fn spelled(reading: Reading) -> Text {
  reading.settings.map(it => "{it.property.name}:{it.value.short()}").join(" ")
}

// Each of these names one element, whatever is in its brackets.
table Element | css: Str {
  class       | ".btn"
  tag         | "svg"
  any         | "*"
  classes     | "a.cta.wide"
  attribute   | `[class~="a > b, c"]`
  escaped     | `.c\+\+`
}

table Combinator | css: Str {
  space          | " "
  new_line       | "\n\t"
  child          | ">"
  spaced_child   | " > "
  next           | "+"
  later          | " ~ "
}

data Step { combinator: Combinator, element: Element }
data Chain { first: Element, steps: List<Step> } where steps.size <= 3

fn Chain.css(self) -> Text {
  @first.css + @steps.map(step => "{step.combinator.css}{step.element.css}").join("")
}

type Form = flat | listed | nested | nested_with_ampersand | nested_in_a_list

// A rule for something that's at least one step further than the button.
data InnerRule { combinator: Combinator, chain: Chain, form: Form, state: Suffix, is_first: Bool }

table Suffix | css: Str         | declaration: Str {
  rest       | ""               | "height: 20px"
  hovered    | ":hover"         | "background: pink"
  focused    | ":focus-visible" | "outline: none"
  disabled   | ":disabled"      | "opacity: .9"
}

fn InnerRule.css(self, button: Str) -> Text {
  path = "{@combinator.css}{@chain.css()}{@state.css}"
  block = "\{ {@state.declaration} }"
  match @form {
    :flat => "{button}{path} {block}"
    :listed => "{button}{path}, {button} i {block}"
    :nested => "{button} \{ {path} {block} }"
    :nested_with_ampersand => "{button} \{ &{path} {block} }"
    :nested_in_a_list => "{button} b, {button} \{ & i, {path} {block} }"
  }
}

test "the button's rules are read, and all that's inside it is listed" (
  button: Chain,
  inner_rules: List<InnerRule>,
  is_listed: Bool,
) {
  selector = if is_listed { "{button.css()} em, {button.css()}" } else { button.css() }
  own = "{selector} \{ height: 44px; &:hover \{ background: red } }"
  before = inner_rules.filter(rule => rule.is_first)
  after = inner_rules.filter(rule => not rule.is_first)
  blocks = before.map(it => it.css(button.css())) + [own] + after.map(it => it.css(button.css()))

  reading = css_reader.read(blocks.join("\n"))
  expect spelled(reading) == "height:44 hover_fill:#ff0000"
  expect reading.skipped == (before + after).map(rule => Text(rule.state.declaration))
}
