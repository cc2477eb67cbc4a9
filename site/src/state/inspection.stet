// The variant whose details are open.
import ../rules/appearance
import ../rules/options { Choice }
import ../rules/ranking
import ../rules/variant { Variant }
import ./sample
import ./search

pub var inspected: Variant? = none

pub fn open(chosen: Variant) { @inspected = chosen }

pub fn close() { @inspected = none }

// The variant that one different choice leads to. It's none if that isn't permitted.
pub fn neighbor(from: Variant, choice: Choice) -> Variant? {
  id = variant.id_of(from.component.name, options.with_choice(from.combination, choice))
  search.variants.first_where(it => it.id == id)
}

// Every variant in the catalog that looks like this one, itself included, in their ranked order.
pub fn lookalikes(variant: Variant) -> List<Variant> {
  seen = appearance.of(variant.look)
  alike = search.variants.filter(it => appearance.of(it.look) == seen)
  ranking.rank(alike, sample.look, search.weighting).flat_map(fold => fold.variants)
}
