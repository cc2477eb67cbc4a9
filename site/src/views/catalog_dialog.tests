import test_tabs { BrowserTab, css, open_tab, role }
import ../rules/catalog_text/examples { harbor, misplaced, option_line, plain, two_thousand }
import ./steps {
  answers, choose_file, edit_catalog, escape_twice, lookalikes, paste_over, use_catalog,
}

with test_tabs

fn findings(tab: BrowserTab) -> List<Text> {
  tab.texts(css(".catalog-dialog .counts")) + tab.texts(css(".mistakes li"))
}

fn each_designs_answers(tab: BrowserTab) -> List<Text> {
  ["Sign-up", "Delete", "Campaign", "Toolbar"].flat_map(design => {
    tab.click(design)
    answers(tab)
  })
}

test "the made-up catalog's text, with a comment, gives the same answers" {
  tab = open_tab("/")
  tab.click("Compare states")
  before = each_designs_answers(tab)
  edit_catalog(tab)
  expect findings(tab) == ["It has 5 families, 12 components and 118 combinations."]
  text = "// Mine now.\n{tab.value("Catalog text")}"
  tab.click("Cancel")
  use_catalog(tab, text)
  expect tab.has_text(css(".tally"), "118 permitted combinations fold into 99 appearances.")
  expect each_designs_answers(tab) == before
  edit_catalog(tab)
  expect tab.value("Catalog text") == text
}

test "Harbor is counted, and then searched in place of the made-up catalog" {
  tab = open_tab("/")
  edit_catalog(tab, harbor)
  expect findings(tab) == ["It has 2 families, 3 components and 8 combinations."]
  tab.click("Use it")
  expect tab.texts(css(".family h2")) == ["Harbor", "Attic"]
  expect tab.texts(css(".entry h3")) == ["Action", "Buy", "OldAction Retired"]
  tab.click("Matches")
  expect tab.has_text(css(".tally"), "8 permitted combinations fold into 6 appearances.")
  expect tab.texts(css(".advice"))
    == ["Use Harbor's Action solid regular just as it is. It matches in every state."]
  expect tab.texts(css(".result h3"))[..3]
    == ["Action solid regular", "Action solid small", "Buy solid regular"]
  expect tab.texts(css(".result .difference strong"))[..3]
    == ["Looks the same", "12 points off", "45 points off"]
  expect tab.texts(css(".result .uses"))[0] == "12 uses"
  expect tab.texts(css(".result .twins"))[0] == "+1 lookalike"
  expect not tab.has_text(css(".results"), "Core")
  tab.click("Details of Action solid regular")
  expect lookalikes(tab) == ["Action solid regular", "OldAction regular"]
  tab.click("Close")
  tab.click(role(:checkbox, "Harbor"))
  expect tab.is_visible("No supported button is being searched.")
}

test "Harbor's details have its origins, overrides and bans" {
  tab = open_tab("/")
  use_catalog(tab, harbor)
  tab.click("Details of Buy solid regular")
  expect tab.texts(css(".inspector .overrides li > span:first-child"))
    == ["Fill", "Hover fill", "Ring color"]
  tab.click("Where its styles come from")
  expect [".value", ".winner", ".through"].flat_map(part => {
    tab.texts(css(".origins tbody tr:nth-of-type(1) {part}"))
  }) == ["#15803d", "Action tone=solid", "$action → $brand"]

  tab.click("quiet")
  expect tab.texts(css(".inspector h2")) == ["Buy quiet regular"] and tab.is_disabled("small")
  expect tab.texts(css(".objection")) == ["Not small: It would be too easy to miss."]
}

test "a text with a mistake can't be used, and changes nothing" {
  tab = open_tab("/")
  before = answers(tab)
  edit_catalog(tab, harbor.replace("brand:#15803d", "brand:$action").replace("uses 12", "uses x"))
  expect findings(tab) == [
    "It has 2 mistakes.",
    "Line 13: “x” isn't a count from 0 to 50,000.",
    "Line 15: “brand:$action” is circular in Buy.",
  ]
  expect tab.is_disabled("Use it")
  tab.click("Cancel")
  tab.click("Matches")
  expect answers(tab) == before and tab.has_text(css(".tally"), "118 permitted combinations")
}

test "a line straight under a later family is a mistake" {
  line = each("style fill:#dc2626", "uses 3", "about Staff only")
  tab = open_tab("/")
  edit_catalog(tab, misplaced.replace("style fill:#dc2626", line))
  expect findings(tab)
    == ["It has 1 mistake.", "Line 5: “{line.cut(' ').0}” has no component above it."]
  expect tab.is_disabled("Use it")
}

test "a bare component has one combination, which needs ten overrides" {
  tab = open_tab("/")
  edit_catalog(tab, plain)
  expect findings(tab) == ["It has 1 family, 1 component and 1 combination."]
  tab.click("Use it")
  tab.click("Matches")
  expect tab.texts(css(".advice")) == ["Use Plain's Bare. It matches exactly with 10 overrides."]
}

test "2,000 combinations can be used, but not more, or none" {
  set_time_limit(120s)
  tab = open_tab("/")
  edit_catalog(tab)
  seventy = List.filled_by(70, at => option_line("o{at}", 2)).join("")
  for text in ["{two_thousand}component More", plain + seventy, ""] {
    paste_over(tab, text)
    expect findings(tab).size == 2 and tab.is_disabled("Use it")
  }

  paste_over(tab, two_thousand)
  expect findings(tab) == ["It has 1 family, 1 component and 2,000 combinations."]
  tab.click("Use it")
  tab.click("Matches")
  expect tab.has_text(css(".tally"), "2,000 permitted combinations fold into 1 appearance.")
  expect tab.texts(css(".result .twins")) == ["+1,999 lookalikes"]
}

test "one Escape closes the dialog and keeps its edits, unless it's pressed in the text" {
  tab = open_tab("/")
  edit_catalog(tab, harbor)
  tab.press("escape")
  expect tab.count(css(".catalog-dialog")) == 1
  tab.press_in("Cancel", "escape")
  expect tab.count(css(".catalog-dialog")) == 0
  tab.click("Edit catalog")
  expect tab.value("Catalog text") == harbor
}

test "edits outlast Escape, but not Cancel" {
  tab = open_tab("/")
  edit_catalog(tab, harbor)
  escape_twice(tab)
  expect tab.count(css(".catalog-dialog")) == 0 and tab.count(css(".family")) == 5
  tab.click("Edit catalog")
  notice = "This text isn't the one that's being searched."
  expect tab.value("Catalog text") == harbor and tab.is_visible(notice)
  tab.click("Cancel")
  tab.click("Edit catalog")
  expect not tab.is_visible(notice)
  expect findings(tab) == ["It has 5 families, 12 components and 118 combinations."]
}

test "a catalog can be entered without a mouse" {
  tab = open_tab("/")
  edit_catalog(tab, harbor)
  tab.press("escape")
  for _ in 0..10 {
    if not tab.is_focused("Use it") { tab.press("tab") }
  }

  tab.press("enter")
  expect tab.texts(css(".family h2")) == ["Harbor", "Attic"]
}

test "a download has exactly the text, and opening it changes no result until it's used" {
  tab = open_tab("/")
  use_catalog(tab, harbor)
  edit_catalog(tab)
  tab.click("Download")
  [file] = tab.downloads() else panic("there isn't just one")
  expect file.name == "catalog.txt" and file.body == harbor.bytes

  friend = open_tab("/", browser: "friend")
  edit_catalog(friend)
  choose_file(friend, file.body)
  expect findings(friend) == ["It has 2 families, 3 components and 8 combinations."]
  expect friend.count(css(".wall button")) == 118
  friend.click("Use it")
  expect friend.count(css(".wall button")) == 8
}

test "a file keeps its line endings through a reload and a download" {
  text = "// Café\r\n{harbor.replace("\n", "\r\n")}"
  tab = open_tab("/")
  edit_catalog(tab)
  choose_file(tab, text)
  tab.click("Use it")
  tab.reload()
  edit_catalog(tab)
  tab.click("Download")
  expect tab.downloads()[0].body == text.bytes
}

test "a file that isn't UTF-8 text, or is too long, is refused and leaves the text alone" {
  not_text = "It couldn't be read as UTF-8 text."
  (bytes, reason) = each<(List<u8>, Str)>(
    (concat(["family Caf", [0xe9]]), not_text),
    (plain.bytes.flat_map(byte => [byte, 0]), not_text),
    (List.filled(200_004, u8(' ')), "A catalog can't have over 200,000 bytes."),
  )
  tab = open_tab("/")
  edit_catalog(tab, harbor)
  choose_file(tab, bytes)
  expect tab.texts(css(".trouble")) == ["buttons.txt wasn't opened. {reason}"]
  expect tab.value("Catalog text") == harbor
  choose_file(tab, plain)
  expect tab.value("Catalog text") == plain and tab.count(css(".trouble")) == 0
}

test "the dialog lists each property's name, limits and default" {
  tab = open_tab("/")
  edit_catalog(tab)
  tab.click("How to write it, and the 19 properties")
  expect tab.texts(css(".properties tbody td")).chunks(3).map(row => row.join(" | ")) == [
    "fill | a color | transparent",
    "ink | a color | #000000",
    "height | 20 to 64 pixels | 32",
    "padding | 0 to 48 pixels | 8",
    "radius | 0 to 999 pixels | 0",
    "border_width | 0 to 4 pixels | 0",
    "border_color | a color | transparent",
    "shadow | flat, soft, raised or hard | flat",
    "typeface | sans, serif or mono | sans",
    "font_size | 10 to 24 pixels | 14",
    "weight | 300 to 900 | 400",
    "tracking | 0 to 20 hundredths of an em | 0",
    "letter_case | as_written or uppercase | as_written",
    "hover_fill | a color | transparent",
    "ring_color | a color | #000000",
    "ring_width | 0 to 6 pixels | 1",
    "ring_offset | 0 to 6 pixels | 0",
    "opacity | 10 to 100 percent | 50",
    "grayscale | 0 to 100 percent | 0",
  ]
}
