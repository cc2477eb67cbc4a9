// Helpers for the tests of pasted CSS.
import ./css_reader

// At rest, hovered, focused and disabled, the sample takes just one of these three.
pub const three_declarations = `{ background: red; outline: none; opacity: .9 }`

// What's read from some CSS, such as "fill:#ff0000 height:44".
pub fn spelled(css: Str) -> Text {
  css_reader.read(css).values.map(it => "{it.property.name}:{it.value.short()}").join(" ")
}
