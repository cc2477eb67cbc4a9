// What's wrong with a catalog's text, in plain words.
import ../words { shortened }

// `problem` is the rest of a sentence that starts with the word at fault. A mistake in the whole
// catalog has no line and no word.
pub data Mistake { line: Int? = none, word: Text = "", problem: Text }

pub fn Mistake.sentence(self) -> Text {
  line = @line else return @problem
  "Line {line}: “{shortened(@word)}” {@problem}"
}
