// Puts a catalog's own words in sentences.

const max_shown_characters = 80

// A name can fill most of a catalog, and be shown thousands of times.
pub fn shortened(word: Str) -> Text {
  start = word.first_chars(max_shown_characters)
  if start == word { word } else { "{start}…" }
}

// The first few names, and then how many more there are.
pub fn first_few(names: [Text], count: Size) -> List<Text> {
  var shown = names[..min(names.size, count)].map(name => shortened(name))
  if names.size > count { shown.push("{(names.size - count).with_commas()} more") }
  shown
}

// Such as "a, b or c".
pub fn listed(words: [Text], conjunction: Str) -> Text {
  if words.size < 2 { return words.join("") }
  "{words[..words.size - 1].join(", ")} {conjunction} {words[words.size - 1]}"
}

expect shortened("é".repeat(80)) == "é".repeat(80)
expect shortened("é".repeat(81)) == "é".repeat(80) + "…"
expect first_few(["a", "b"], 2) == ["a", "b"] and first_few(["a", "b", "c"], 1) == ["a", "2 more"]
expect listed(["a"], "or") == "a" and listed(["a", "b", "c"], "or") == "a, b or c"
