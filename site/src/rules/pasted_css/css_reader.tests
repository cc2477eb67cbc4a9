import ../../catalog/made_up
import ../../catalog/samples { every_sample }
import ../overriding/code
import ../overriding/overrides
import ./readings { spelled }

test "a design tool's CSS is read, and the rest is listed" {
  css = """
    /* Auto layout; */
    display: flex;
    padding: 10px 1.25rem;
    background: #7C3AED;
    border: 1px solid rgba(0, 0, 0, .5);
    border-radius: 9999px;
    font-family: "Source Serif", serif;
    font-weight: bold !important;
    height: 300px;
    letter-spacing: .02em
    """
  expect spelled(css)
    == "fill:#7c3aed padding:20 radius:999 border_width:1 border_color:#00000080 "
      + "typeface:serif weight:700 tracking:2"
  expect read(css).skipped == ["display: flex", "height: 300px"]
}

test "a block's selector gives its state, even if it's nested" {
  css = `.b { &:hover:not(:disabled) { background: red } color: blue }`
    + `.b:focus { outline: none } .b[disabled] { opacity: .4 }`
  expect spelled(css) == "ink:#0000ff hover_fill:#ff0000 ring_width:0 opacity:40"
}

test "the selectors with the fewest elements are the button's, even if that's two" {
  css = `.hero .cta { height: 48px } .hero .cta:hover { background: #1d4ed8 } `
    + `.hero .cta > span { font-size: 11px }`
  expect spelled(css) == "height:48 hover_fill:#1d4ed8"
  expect read(css).skipped == ["font-size: 11px"]
}

test "a nested rule counts with its parents" {
  css = `.btn { height: 44px; svg { height: 20px } &:hover { background: red } }`
  expect spelled(css) == "height:44 hover_fill:#ff0000" and read(css).skipped == ["height: 20px"]
}

test "punctuation in a string or a url doesn't let an icon's rule out of its block" {
  awkward = each(
    `content: "}"`,
    `content: '{'`,
    `content: "/*"`,
    `mask: url(data:image/svg+xml;utf8,<style>a{fill:red}</style>)`,
  )
  css = ".btn \{ height: 40px } .btn svg \{ {awkward}; height: 20px } .btn \{ color: red }"
  expect spelled(css) == "ink:#ff0000 height:40" and read(css).skipped == [awkward, "height: 20px"]
}

test "a list is read as its shortest members are" {
  expect spelled(`.btn:hover svg, .btn { color: red }`) == "ink:#ff0000"
  expect spelled(`.btn svg, .btn:hover { background: red }`) == "hover_fill:#ff0000"
}

test "a declaration is left out only if none of its list's states can take it" {
  css = `.btn:hover, .btn:focus { background: #1d4ed8; outline: 3px solid #111827; color: black }`
  expect spelled(css) == "hover_fill:#1d4ed8 ring_color:#111827 ring_width:3"
  expect read(css).skipped == ["color: black"]
}

test spelled {
  `.btn, .btn:visited { background: red }`      => "fill:#ff0000"
  `.btn { &, &:hover { background: red } }`     => "fill:#ff0000 hover_fill:#ff0000"
  `.btn:hover, .btn.active { background: red }` => "hover_fill:#ff0000"
  `.btn, .btn-link:hover { background: red }`   => "hover_fill:#ff0000"
}

test "a shorter selector counts, even if nothing is read from it" {
  shorter = each(
    "cursor: pointer;",
    `.btn {}`,
    `.btn:active { color: red }`,
    `@media print { .btn { color: red } }`,
  )
  expect spelled("{shorter} .btn svg \{ height: 20px }") == ""
}

test "at-rules and an animation's steps aren't selectors" {
  other = each(
    `@import url(https://example.com/a.css);`,
    `@font-face { font-family: serif }`,
    `@keyframes fade { from { color: red } }`,
  )
  reading = read("{other} .hero .cta \{ height: 48px }")
  expect reading.values == read("height: 48px").values and reading.skipped.size == 1
}

test "the count can't tell the button from an icon's own class, a wrapper or a shorter name" {
  expect spelled(`.btn { height: 40px } .btn__icon { height: 20px }`) == "height:20"
  expect read(`.hero { .cta { height: 48px } }`).skipped == ["height: 48px"]
  expect read(`.hero .cta { height: 48px } .cta:hover { background: red }`).skipped
    == ["height: 48px"]
}

test "what the sample can't express is skipped" {
  css = each(
    `.b:active { background: red }`,
    `.b:hover { color: red }`,
    `@media print { .b { color: red } }`,
    "opacity: .5",
    "border: 1px dashed red",
    "border: 9px solid red",
    "padding: 0 8px 0 12px",
    "border-radius: 50%",
    "height: -40px",
    "height: 1e999px",
    "no colon",
  )
  expect spelled(css) == "" and read(css).skipped.size == 1
}

test "a pressed button's rule, or a pseudo-element's, isn't taken for the hovered or focused one" {
  own = `.btn:hover { background: blue } .btn:focus { outline: 2px solid blue }`
  other = each(
    `.btn:active:focus { outline: none }`,
    `.btn:hover:active { background: red }`,
    `.btn:hover:before { background: red }`,
  )
  expect spelled("{own} {other}") == "hover_fill:#0000ff ring_color:#0000ff ring_width:2"
  expect read("{own} {other}").skipped.size == 1
}

test "the last declaration of a property wins" {
  expect spelled("height: 30px; color: red; height: 44px") == "ink:#ff0000 height:44"
}

test "an important declaration beats a later one" {
  expect spelled(`.btn { background: blue !important } .btn { background: red }`) == "fill:#0000ff"
}

test "a font isn't known by letters that happen to be in its name" {
  expect spelled(`font-family: "Monotype Corsiva", serif`) == "typeface:serif"
}

test "no text makes the reader panic" (text: Text) { _ = read(text) }

test "the CSS that's written for any variant, read back and applied, gives the sample" {
  variants = made_up.read().variants
  for at, sample in every_sample() {
    // Each sample is tried against a different eighth of the catalog, to keep this quick.
    for index in at % 8..variants.size by 8 {
      var look = copy variants[index].look
      reading = read(code.stylesheet(overrides.needed(look, sample), sample))
      for pasted in reading.values { look.set(pasted.property, pasted.value) }
      expect look == sample and reading.skipped.is_empty()
    }
  }
}
