// Pastes with // comments, which have to be read as they would be without them.
import ./css_reader

// Each of these would upset the reader if it weren't skipped.
table Remark  | text: Str {
  empty       | ""
  words       | " Primary button"
  apostrophe  | " it's red"
  quote       | ` 5" wide`
  opened      | " :("
  closed      | " 1)"
  block_start | "* see"
  block_end   | " */"
  rule        | ` } .btn { height: 64px;`
  backslash   | ` café\`
}

// None of these has a // comment, though most look as if they might.
table Decoy     | css: Str                             | listed: Str? {
  address       | "mask: url(https://a.example/b.svg)" | "mask: url(https://a.example/b.svg)"
  bracketed     | "mask: url( //a.example/b.svg )"     | "mask: url( //a.example/b.svg )"
  nested        | "top: calc((1px)\n// 2)"             | "top: calc((1px)\n// 2)"
  double_quoted | `content: "\" // ("`                 | `content: "\" // ("`
  single_quoted | "content: ' // /*'"                  | "content: ' // /*'"
  joined        | "grid-area: 1//2"                    | "grid-area: 1//2"
  escaped       | `--a: \(`                            | `--a: \(`
  unopened      | "--b: )"                             | "--b: )"
  block         | "/* it's // ( */"                    | none
  long_block    | "/*/\n// */"                         | none
}

table Lead | text: Str {
  space    | " "
  tab      | "\t"
  line     | "\n"
  lone_cr  | "\r"
}

table Ending | text: Str {
  lf         | "\n"
  crlf       | "\r\n"
  cr         | "\r"
}

test stripped {
  "a /* open // b"      => "a "
  "a /* b */// c"       => "a // c"
  "a /* b */ // c\nd"   => "a  \nd"
  "[a= //b]\nc"         => "[a= \nc"
  "'open // a\n// b\nc" => "'open // a\n\nc"
}

data Comment { place: Place, lead: Lead, remark: Remark, ending: Ending }
type Place = Int where 0 <= it <= 9

test "comments change nothing wherever they are, and nothing else is taken for one" (
  comments: List<Comment>,
  decoys: List<Decoy>,
  first: Remark?,
  last: Remark?,
) {
  pieces: List<Text> = [
    ".btn,", ".cta", "\{", "height:", "44px;", decoys.map(it => "{it.css}; ").join(""),
    "background: red", "}", ".btn svg \{", "height: 20px }",
  ]
  var css = first.map(it => "//{it.text}\n") else ""
  for place, piece in pieces {
    css.add(piece)
    for it in comments {
      if it.place == place { css.add("{it.lead.text}//{it.remark.text}{it.ending.text}") }
    }
  }

  reading = css_reader.read(css + (last.map(it => " //{it.text}") else ""))
  expect reading.values == css_reader.read("height: 44px; background: red").values
  expect reading.skipped
    == decoys.filter_map(it => it.listed.map(text => Text(text))) + ["height: 20px"]
  expect reading.overruled.is_empty()
}
