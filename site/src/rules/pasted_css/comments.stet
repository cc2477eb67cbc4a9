// Removes the comments from pasted CSS, which may have Sass's as well as its own.
import html/css_syntax

const blanks = ascii_set(" \t\r\n")
const line_ends = ascii_set("\r\n")

pub fn stripped(css: Str) -> Text { css_syntax.strip_comments(without_line_comments(css)) }

// Outside quotes, round brackets and /* */, a // that starts a line or follows a space or a tab is
// skipped, with the rest of its line.
fn without_line_comments(css: Str) -> Text {
  var kept = "", kept_to = 0, at = 0, brackets = 0
  while at < css.size {
    match (css[at], css.bytes.get(at + 1)) {
      ('/', some('*')) => at += 2 + css[at + 2..].cut_text("*/").0.size + 2
      ('/', some('/')) if brackets == 0 and (at == 0 or blanks.has(css[at - 1])) => {
        kept.add(css[kept_to..at])
        at += css[at..].cut_in(line_ends).0.size
        kept_to = at
      }
      (byte, _) => {
        if byte == '(' { brackets += 1 }
        if byte == ')' and brackets > 0 { brackets -= 1 }
        at = css_syntax.skip_token(css, at)
      }
    }
  }

  kept + css[kept_to..]
}
