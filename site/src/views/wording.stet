// The sentences that say how many families the catalog has.

const numbers: List<(Text, Text)> = [
  ("one", "a second"), ("two", "a third"), ("three", "a fourth"), ("four", "a fifth"),
  ("five", "a sixth"), ("six", "a seventh"), ("seven", "an eighth"), ("eight", "a ninth"),
  ("nine", "a tenth"),
]

// The count in words, and the family that would come next.
fn spelled(count: Int) -> (Text, Text) {
  numbers.get(count - 1) else (count.with_commas(), "another")
}

pub fn tagline(count: Int) -> Text {
  (number, next) = spelled(count)
  noun = if count == 1 { "family" } else { "families" }
  "You have {number} {noun} of buttons. Adjust the sample before you add {next}."
}

pub fn turn_one_on(count: Int) -> Text {
  match count {
    1 => "Turn your family back on."
    2 => "Turn on a family that's still supported, or search both."
    else => "Turn on a family that's still supported, or search all {spelled(count).0}."
  }
}

test tagline {
  1  => "You have one family of buttons. Adjust the sample before you add a second."
  9  => "You have nine families of buttons. Adjust the sample before you add a tenth."
  10 => "You have 10 families of buttons. Adjust the sample before you add another."
}
