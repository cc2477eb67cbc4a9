// What's being searched, and the results for the sample.
import ../catalog/catalog
import ../rules/family { Family }
import ../rules/ranking { Weighting }
import ./sample

pub const first_weighting = Weighting.a_little

pub var families: List<Family> = Family.all
pub var weighting = first_weighting

pub live left_out = Family.all.filter(family => not @families.has(family))
pub live variants = catalog.variants()
pub live searched = @variants.filter(variant => @families.has(variant.component.family))
pub live folds = ranking.rank(@searched, sample.look, @weighting)

pub fn toggle(family: Family) {
  if @families.has(family) { @families.retain(it => it != family) } else { @families.push(family) }
}

pub fn search_every_family() { @families = Family.all }

pub fn set_weighting(next: Weighting) { @weighting = next }

// The names come from a link, so any that's unknown or missing is as it was at first.
pub fn restore(left_out_names: [Text], weighting_name: Str) {
  @families = Family.all.filter(family => not left_out_names.has(family.name))
  @weighting = Weighting.from_name(weighting_name) else first_weighting
}
