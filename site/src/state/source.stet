// The catalog that's being searched, and the text that the browser keeps of it.
import ../catalog/made_up
import ../rules/catalog_text/catalog { Catalog }

pub const storage_key = "catalog"

// A saved text that can't be used is kept until it's replaced or forgotten, so it can be mended.
pub type Own = absent | in_use(Catalog) | unusable(Text)

pub var own = saved()
pub var has_failed_to_save = false

live built_in = made_up.read()
pub live current = if @own is :in_use(mine) { mine } else { @built_in }

fn saved() -> Own {
  text = Storage.get(:local, storage_key) else return :absent
  :in_use(catalog.read(text) catch _ { return :unusable(text) })
}

pub fn use(take next: Catalog) {
  save(next.text)
  @own = :in_use(next)
}

pub fn forget() {
  save(none)
  @own = :absent
}

fn save(text: Str?) {
  // A browser that allows no storage refuses a removal too, though it has nothing to remove.
  @has_failed_to_save =
    not Storage.set(:local, storage_key, text) and Storage.get(:local, storage_key) != text
}

// Takes up what another tab has saved, unless that would lose a text that only this one has.
pub fn read_again() {
  if not @has_failed_to_save { @own = saved() }
}
