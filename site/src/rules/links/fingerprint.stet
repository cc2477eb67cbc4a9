// A short code by which a link knows the catalog that it was made with.
import codec
import sha256
import ../catalog_text/catalog { Catalog }
import ../catalog_text/catalog_lines { Line }
import ../catalog_text/mistake { Mistake }

const code_bytes = 6

// Comments and spacing are left out, and so is the order of lines where it changes nothing.
pub fn of(catalog: Catalog) -> Text {
  var mistakes = List<Mistake>()
  contents = catalog_lines.divide(catalog.text, edit mistakes)
  var lines = contents.families.map(it => "family {it.name} {it.purpose.words().list().join(" ")}")
  for component in contents.components {
    lines.push("{spelled(component.heading)} in {component.family.place}")
    lines += component.lines
      .sorted_by(
        line => (Int(line.kind), if line.kind is :shared | :uses { spelled(line) } else { "" })
      )
      .map(spelled)
  }

  codec.hex(sha256.sha256(lines.join("\n"))[..code_bytes])
}

fn spelled(line: Line) -> Text { "{line.kind.name} {line.words.join(" ")}" }
