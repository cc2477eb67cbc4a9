// Changes the catalog, and carries over what the next one still has.
import storage
import widgets/dialog
import ../rules/catalog_text/catalog { Catalog }
import ./address
import ./drafting
import ./inspection
import ./search
import ./source
import ./tray

live other_tabs =
  storage.watch(source.storage_key, on.outside_change: carrying_over(() => source.read_again()))

pub fn use(next: Catalog) {
  carrying_over(() => source.use(next))
  drafting.finish()
}

pub action go_back() {
  skip if running

  detail = "This browser will forget your catalog. To keep a copy, download it from Edit catalog."
  question = "Go back to the made-up catalog?"
  if await dialog.confirm(question, detail: detail, accept: "Forget mine", is_destructive: true) {
    carrying_over(() => source.forget())
    drafting.finish()
  }
}

fn carrying_over(change: fn()) {
  pinned = tray.pinned
  change()
  inspection.close()
  search.forget_lost_families()
  tray.restore(pinned.filter_map(variant => source.current.counterpart(variant)?.id))

  // Until then, a reload would take the address for another catalog's link.
  address.catch_up()
}
