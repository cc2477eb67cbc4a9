// The variant whose details are open.
import ../rules/components/options
import ../rules/components/variant { Variant }
import ../rules/matching/appearance
import ../rules/matching/ranking
import ./sample
import ./search

pub var inspected: Variant? = none

pub fn open(chosen: Variant) { @inspected = chosen }

pub fn close() { @inspected = none }

// The permitted variants that differ from this one in no option but the one at `place`.
pub fn neighbors(from: Variant, place: Int) -> List<Variant> {
  others = from.open_choices().filter(choice => choice.place != place)
  search.variants.filter(it => {
    it.component.name == from.component.name and options.includes(it.combination, others)
  })
}

// Every variant in the catalog that looks like this one, itself included, in their ranked order.
pub fn lookalikes(variant: Variant) -> List<Variant> {
  seen = appearance.of(variant.look)
  alike = search.variants.filter(it => appearance.of(it.look) == seen)
  ranking.rank(alike, sample.look, search.weighting, search.home).flat_map(fold => fold.variants)
}
