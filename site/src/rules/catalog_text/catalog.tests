import ../looks/paint { hex }
import ./examples { harbor, misplaced, option_line, plain, two_thousand }

fn mistakes_in(text: Str) -> List<Text> {
  _ = read(text) catch refusal { return refusal.mistakes.map(it => it.sentence()) }
  []
}

test "a catalog offers the permitted combinations of all but its bases" {
  catalog = read(harbor)
  expect catalog.families.map(it => it.name) == ["Harbor", "Attic"]
  expect catalog.components.map(it => it.name) == ["Action", "Buy", "OldAction"]
  expect catalog.variants.map(it => (it.title(), it.uses)) == [
    ("Action solid regular", 12), ("Action solid small", 0), ("Action quiet regular", 0),
    ("Buy solid regular", 0), ("Buy solid small", 0), ("Buy quiet regular", 0),
    ("OldAction regular", 900), ("OldAction small", 0),
  ]
  expect catalog.variants[3].look.fill == hex("#15803d")
}

test "a style that's moved below its family's component colors that one alone" {
  line = "  style fill:#dc2626"
  catalog = read("{misplaced.replace("{line}\n", "")}\n{line}")
  expect catalog.variants.map(it => (it.title(), it.look.fill))
    == [("Buy", hex("#2563eb")), ("Save", hex("#dc2626"))]
}

test "each of these changes to Harbor is refused, with its line" {
  (before, after, sentence) = each(
    (
      "ban tone=quiet",
      "ban tone=quite",
      "Line 9: “tone=quite” names a value that Action doesn't have.",
    ),
    (
      "fill:$action",
      "fill:$acton",
      "Line 10: “fill:$acton” names a shared value that's missing in Action, Buy and OldAction.",
    ),
    (
      "height:32",
      "height:70",
      "Line 12: “height:70” is unsuitable in Action, Buy and OldAction, since height takes 20 to 64 pixels.",
    ),
    (
      "uses 12 tone=solid size=regular",
      "uses 12 tone=quiet size=small",
      "Line 13: “tone=quiet size=small” is banned in Action, so it has no uses.",
    ),
    (
      "Buy extends Action",
      "Buy extends OldAction",
      "Line 14: “OldAction” can't be the parent, since no such component is above.",
    ),
    ("brand:#15803d", "brand:$action", "Line 15: “brand:$action” is circular in Buy."),
    (
      "brand:#15803d",
      "brand:$green",
      "Line 15: “brand:$green” names a shared value that's missing in Buy.",
    ),
    (
      "brand:#15803d",
      "corner:9999",
      "Line 4: “radius:$corner” is unsuitable in Buy, since it comes to “corner:9999” on line 15, "
        + "and radius takes 0 to 999 pixels.",
    ),
    (
      "option tone solid\n  uses 900 size=regular tone=solid",
      "option tone quiet\n option size small",
      "Line 17: “OldAction” permits nothing, since every combination of its options is banned.",
    ),
  )
  expect mistakes_in(harbor.replace(before, after)) == [sentence]
}

test "every mistake is listed, in the order of the lines" {
  text = harbor
    .replace("weight:600", "weight:6")
    .replace("ban tone=quiet", "ban tone=quite")
    .replace("height:32", "height:70")
    .replace("family Attic", "family Harbor")
  expect mistakes_in(text).map(it => Text(it.cut(':').0))
    == ["Line 4", "Line 9", "Line 12", "Line 16"]
}

test "a setting only has to work where a permitted combination ends up with it" {
  expect mistakes_in("""
    family Kit
    component Core base
      shared loop:$loop huge:10000
      style fill:$brand height:-1
      option size s m
      ban size=m because Too big.
      style size=m ink:$loop radius:$huge
    component Go extends Core
      shared brand:red
      style height:30
    component Nothing extends Core base
      option size m
    """)
    .is_empty()
}

test "a shared value that can't be read isn't called missing too" {
  expect mistakes_in(harbor.replace("#2563eb", "#2563e")).size == 1
}

test "a mistake in a shared value hides none about options, and the other way round" {
  expect mistakes_in(
    harbor.replace("#2563eb", "#2563e").replace("size=small h", "size=smal h")
  ).size == 2
  expect mistakes_in(
    harbor.replace("regular small", "regular sm.ll").replace("radius:$corner", "radius:$corne")
  ).size == 2
}

test "a stray word excuses its own component's missing names, and not the next one's" {
  uses_names = "style size=s ink:red\nstyle fill:$gone\n"
  expect mistakes_in("family Shop\ncomponent Buy old\n{uses_names}component Pay\n{uses_names}") == [
    "Line 2: “old” can't be read here. "
      + "The line should be: component NAME [extends PARENT] [retired | base]",
    "Line 6: “size=s” names an option that Pay doesn't have.",
    "Line 7: “fill:$gone” names a shared value that's missing in Pay.",
  ]
}

test "a setting that breaks many components names the first few" {
  children = List.filled_by(7, at => "component C{at} extends Bare\n").join("")
  expect mistakes_in("{plain}style shadow:serif\n{children}") == [
    "Line 3: “shadow:serif” is unsuitable in Bare, C0, C1, C2, C3 and 3 more, "
      + "since shadow takes flat, soft, raised or hard.",
  ]
}

test "a catalog that offers nothing is refused" {
  text = each("", "// Soon.", "family Kit", "family Kit\ncomponent Core base")
  expect mistakes_in(text)
    == ["This catalog offers nothing. It needs a family, and a component that isn't a base."]
}

test "a catalog can have 200,000 bytes, and no more" {
  text = "{plain}//{"é".repeat((200_000 - plain.size - 2) / 2)}"
  expect text.size == 200_000 and read(text).text == text
  expect mistakes_in("{text} ") == ["A catalog can't have over 200,000 bytes."]
}

test "a catalog can have 2,000 combinations, counted before bans and without bases" {
  excess = "takes the catalog over 2,000 combinations, counted before bans."
  seventy = List.filled_by(70, at => option_line("o{at}", 2)).join("")
  expect read(plain).variants.size == 1 and read(two_thousand).variants.size == 2000
  expect read("{two_thousand}component Core base\n{seventy}").variants.size == 2000
  expect mistakes_in("{two_thousand}component More") == ["Line 6: “More” {excess}"]
  expect mistakes_in("{two_thousand}ban a=v0 because No.\ncomponent More")
    == ["Line 7: “More” {excess}"]
  expect mistakes_in(plain + seventy) == ["Line 2: “Bare” {excess}"]
}
