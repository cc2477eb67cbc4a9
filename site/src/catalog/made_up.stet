// The catalog that the page searches until it's given another.
import ../rules/catalog_text/catalog { Catalog }

const text: Str = embed "made_up.txt"

pub fn read() -> Catalog {
  catalog.read(text) catch _ { panic("the made-up catalog has a mistake") }
}
