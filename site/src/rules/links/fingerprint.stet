// A short code by which a link knows the catalog that it was made with.
import codec
import sha256
import ../catalog_text/catalog { Catalog }
import ../catalog_text/mistake { Mistake }
import ../catalog_text/outline { Line }

const code_bytes = 6

// Comments and spacing are left out, and so is the order of lines where it changes nothing.
pub fn of(catalog: Catalog) -> Text {
  var mistakes = List<Mistake>()
  whole = outline.of(catalog.text, edit mistakes)
  var lines = whole.families.map(it => "family {it.name} {it.purpose.words().list().join(" ")}")
  for block in whole.blocks {
    lines.push("{spelled(block.heading)} in {block.family.place}")
    lines += block.lines
      .sorted_by(
        line => (Int(line.kind), if line.kind is :shared | :uses { spelled(line) } else { "" })
      )
      .map(spelled)
  }

  codec.hex(sha256.sha256(lines.join("\n"))[..code_bytes])
}

fn spelled(line: Line) -> Text { "{line.kind.name} {line.words.join(" ")}" }
