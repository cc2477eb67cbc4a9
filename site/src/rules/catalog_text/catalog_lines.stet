// Divides a catalog's text into its families, and the lines of each component.
import unicode
import ../components/family { Family }
import ../words { listed }
import ./excuses { Excuses }
import ./mistake { Mistake }

pub table LineKind | form: Str {
  family           | "family NAME [DESCRIPTION]"
  component        | "component NAME [extends PARENT] [retired | base]"
  about            | "about TEXT"
  option           | "option NAME VALUE…"
  ban              | "ban OPTION=VALUE… because REASON"
  shared           | "shared NAME:SETTING…"
  style            | "style [OPTION=VALUE…] PROPERTY:SETTING…"
  uses             | "uses COUNT OPTION=VALUE…"
}

// `rest` is all that follows the line's first word, and `words` divides that up.
pub data Line { number: Int, kind: LineKind, rest: Text, words: List<Text> }

// `heading` is the `component` line itself.
pub data ComponentLines {
  family: Family,
  heading: Line,
  lines: List<Line> = [],
  excuses: Excuses = Excuses(),
}

pub data Contents { families: List<Family>, components: List<ComponentLines> }

// `family` is none above the first family's line.
data FamilyLines { family: Family?, components: List<ComponentLines> = [] }

pub fn divide(text: Str, edit mistakes: List<Mistake>) -> Contents {
  var families = Map<Text, Family>()

  // A line can only join a component of the latest family, so the earlier families' are kept apart.
  var earlier = List<ComponentLines>(), latest = FamilyLines { family: none }

  // A text field takes a lone CR for a line's end, so the lines are numbered as they are there.
  for at, written in text.replace("\r\n", "\n").replace("\r", "\n").lines() {
    (first, rest) = first_word(unicode.trim(written))
    if first.is_empty() or first.starts_with("//") { continue }
    kind = LineKind.from_name(first) else {
      kinds = listed(LineKind.all.map(it => Text(it.name)), "or")
      problem = "can't be read. A line starts with {kinds}."
      mistakes.push(Mistake { line: at + 1, word: first, problem })
      if edit latest.components.last() is some(last) { last.excuses.add(:line_of_no_kind) }
      continue
    }

    line = Line { number: at + 1, kind, rest, words: rest.words().list().map(word => Text(word)) }
    match kind {
      :family => {
        earlier.append(latest.components)
        latest = FamilyLines { family: add_family(line, edit families, edit mistakes) }
      }
      :component => {
        if latest.family is none {
          mistakes.push(line.mistake(first, "has no family above it."))
        }

        family = latest.family else Family { name: "" }
        latest.components.push(ComponentLines { family, heading: line })
      }
      else => if edit latest.components.last() is some(last) {
        last.lines.push(line)
      } else {
        mistakes.push(line.mistake(first, "has no component above it."))
      }
    }
  }

  Contents { families: families.values(), components: earlier + latest.components }
}

fn add_family(
  line: Line,
  edit families: Map<Text, Family>,
  edit mistakes: List<Mistake>,
) -> Family {
  (name, purpose) = first_word(line.rest)
  if name.is_empty() {
    mistakes.push(line.unfinished())
  } else if not is_name(name) {
    mistakes.push(line.misnamed(name))
  } else if families.has(name) {
    mistakes.push(line.mistake(name, "is already a family."))
  }

  family = Family { place: families.size, name, purpose }
  families.get_or_insert(name, family)
}

const spaces = ascii_set(" \t\u{c}")

fn first_word(text: Str) -> (Str, Str) {
  (word, rest) = text.cut_in(spaces)
  (word, (rest else "").trim_start())
}

// What follows some of the line's words, with its spaces as they were written.
pub fn Line.after(self, word_count: Int) -> Str {
  var rest = @rest[..]
  for _ in 0..word_count { rest = first_word(rest).1 }
  rest
}

pub fn is_name(word: Str) -> Bool {
  not word.is_empty() and word.bytes.all(it => it is 'a'..='z' | 'A'..='Z' | '0'..='9' | '-' | '_')
}

pub fn Line.mistake(self, word: Str, problem: Str) -> Mistake {
  Mistake { line: @number, word, problem }
}

pub fn Line.unreadable(self, word: Str) -> Mistake {
  @mistake(word, "can't be read here. The line should be: {@kind.form}")
}

pub fn Line.unfinished(self) -> Mistake {
  @mistake(@kind.name, "is unfinished. The line should be: {@kind.form}")
}

pub fn Line.misnamed(self, word: Str) -> Mistake {
  @mistake(word, "can't be read. Names and values have only ASCII letters, digits, - and _.")
}
