// The finalists: the variants that have been pinned, or else the top results.
import ../rules/components/variant { Variant }
import ../rules/matching/ranking
import ./sample
import ./search

pub const capacity = 4
const default_count = 3

pub var pinned_ids = List<Text>()
pub var is_open = false

// They're ranked as the results are, so here too a retired one follows its supported lookalike.
pub live pinned: List<Variant> = ranking.rank(
  search.variants.filter(variant => @pinned_ids.has(variant.id)),
  sample.look,
  search.weighting,
  search.home,
).flat_map(fold => fold.variants)

live top: List<Variant> =
  search.folds[..min(default_count, search.folds.size)].map(fold => fold.lead())

pub live finalists = if @pinned.is_empty() { @top } else { @pinned }

// Returns false if the tray is full.
pub fn toggle_pin(variant: Variant) -> Bool {
  if @pinned_ids.has(variant.id) {
    @pinned_ids.retain(id => id != variant.id)
  } else if @pinned_ids.size < capacity {
    @pinned_ids.push(variant.id)
  } else {
    return false
  }

  true
}

// The ids come from a link, so any that the catalog doesn't offer are dropped.
pub fn restore(ids: [Text]) {
  @pinned_ids = search.variants.map(variant => variant.id).filter(id => ids.has(id))
  @pinned_ids.truncate(capacity)
}

pub fn unpin_all() { @pinned_ids.clear() }

pub fn toggle_open() { @is_open = not @is_open }
