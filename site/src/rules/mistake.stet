// What's wrong with a catalog's text, in plain words.

// `problem` is the rest of a sentence that starts with the word at fault. A mistake in the whole
// catalog has no line and no word.
pub data Mistake { line: Int? = none, word: Text = "", problem: Text }

pub fn Mistake.sentence(self) -> Text {
  line = @line else return @problem
  "Line {line}: “{shortened(@word)}” {@problem}"
}

const max_quoted_characters = 80

// A name can fill most of a catalog, and be in thousands of its mistakes.
pub fn shortened(word: Str) -> Text {
  start = word.first_chars(max_quoted_characters)
  if start.size == word.size { word } else { "{start}…" }
}

// Such as "a, b or c".
pub fn listed(words: [Text], conjunction: Str) -> Text {
  if words.size < 2 { return words.join("") }
  "{words[..words.size - 1].join(", ")} {conjunction} {words[words.size - 1]}"
}

expect listed(["a"], "or") == "a" and listed(["a", "b", "c"], "or") == "a, b or c"
expect shortened("é".repeat(80)) == "é".repeat(80)
expect shortened("é".repeat(81)) == "é".repeat(80) + "…"
