// What's being searched, and the results for the sample.
import ../rules/components/family { Family }
import ../rules/matching/ranking { Weighting }
import ./sample
import ./source

pub const first_weighting = Weighting.a_little

// The names of the families that have been turned off.
pub var turned_off = Set<Text>()
pub var weighting = first_weighting

// The name of the family that she works in, or none for any family.
pub var home: Text? = none

pub live families = source.current.families
pub live turned_off_in_order = @families.map(it => it.name).filter(name => @turned_off.has(name))
pub live variants = source.current.variants
pub live searched = @variants.filter(variant => not @turned_off.has(variant.component.family.name))
pub live folds = ranking.rank(@searched, sample.look, @weighting, @home)

pub fn toggle(family: Family) {
  if not @turned_off.swap_remove(family.name) { @turned_off.add(family.name) }
}

pub fn search_every_family() { @turned_off.clear() }

// A family that leaves the catalog is on again if it comes back, and is no longer hers.
pub fn forget_lost_families() {
  @turned_off = Set.of(@turned_off_in_order)
  if not @families.any(family => family.name == @home) { @home = none }
}

pub fn set_home(name: Text?) { @home = name }

pub fn set_weighting(next: Weighting) { @weighting = next }

// The names come from a link, so any that the catalog lacks is dropped.
pub fn restore(turned_off_names: [Text], home_name: Text?, weighting: Weighting) {
  @turned_off = Set.of(turned_off_names)
  @home = home_name
  forget_lost_families()
  @weighting = weighting
}
