// Changes the catalog, and carries over what the next one still has.
import ../rules/catalog { Catalog }
import ../rules/variant { Variant }
import ./inspection
import ./search
import ./source
import ./tray

pub fn use(take next: Catalog) {
  pinned = tray.pinned
  source.use(next)
  carry_over(pinned)
}

fn carry_over(pinned: [Variant]) {
  inspection.close()
  search.forget_lost_families()
  tray.restore(pinned.filter_map(variant => source.current.counterpart(variant)?.id))
}
