// What's being searched, and the results for the sample.
import ../catalog/catalog
import ../rules/family { Family }
import ../rules/ranking { Weighting }
import ./sample

pub var families: List<Family> = Family.all
pub var weighting = Weighting.a_little

pub live variants = catalog.variants()
pub live searched = @variants.filter(variant => @families.has(variant.component.family))
pub live folds = ranking.rank(@searched, sample.look, @weighting)

pub fn toggle(family: Family) {
  if @families.has(family) { @families.retain(it => it != family) } else { @families.push(family) }
}

pub fn search_every_family() { @families = Family.all }

pub fn set_weighting(next: Weighting) { @weighting = next }
