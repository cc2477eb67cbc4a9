// The search: variants that look the same fold together, and the folds are ranked.
import ../components/variant { Variant }
import ../looks/look { Look }
import ../overriding/overrides
import ./appearance { Appearance }
import ./difference

// How much existing use counts. `points` is the head start for each tier of popularity.
pub table Weighting | label: Str     | points: Int {
  ties_only         | "Only in ties" | 0
  a_little          | "A little"     | 1
  a_lot             | "A lot"        | 4
}

pub table popularity(uses: Int) -> Int {
  ..=0     => 0
  1..=9    => 1
  10..=49  => 2
  50..=199 => 3
  else     => 4
}

// The variants that share an appearance, with the one to reach for first. `uses` leaves out the
// retired ones, since their popularity is no reason to use them again.
pub type Fold {
  pub readonly appearance: Appearance,
  pub readonly variants: List<Variant>,
  pub readonly difference: Int,
  pub readonly uses: Int,
}
  claim not @variants.is_empty()
  claim @uses == @variants.sum(it => if it.component.status == :supported { it.uses } else { 0 })
  claim every variant in @variants { appearance.of(variant.look) == @appearance }
  claim every later in 0..@variants.size {
    every earlier in 0..later {
      not @variants[earlier].is_retired() or @variants[later].is_retired()
    }
  }

pub fn Fold.lead(self) -> read Variant {
  claim never panics

  @variants[0]
}

pub fn Fold.head_start(self, weighting: Weighting) -> Int { popularity(@uses) * weighting.points }

// `home` names the family that she works in, which only counts among lookalikes.
pub fn rank(variants: [Variant], sample: Look, weighting: Weighting, home: Text?) -> List<Fold> {
  // Nothing is left out, and nothing is added.
  claim every variant in variants {
    any fold in result { fold.variants.has(variant) }
  }

  claim every fold in result {
    every variant in fold.variants { variants.has(variant) }
  }

  // Nor is a variant repeated.
  claim every fold in result {
    is_permutation(fold.variants, variants.filter(it => appearance.of(it.look) == fold.appearance))
  }

  claim every fold in result { is_in_order(fold.variants, sample, home) }

  claim every fold in result {
    fold.difference == difference.between(fold.appearance, appearance.of(sample))
      and (fold.difference == 0) == (fold.appearance == appearance.of(sample))
  }

  claim every later in 0..result.size {
    every earlier in 0..later {
      result[earlier].appearance != result[later].appearance
        and ranks_as_high(result[earlier], result[later], weighting)
        and may_come_before(result[earlier], result[later], weighting)
    }
  }

  // A tie is settled by the order of the groups, which knows nothing of her family.
  claim keeps_ties_in(grouped(variants).keys(), result, weighting)

  var folds = grouped(variants).map((shared, alike) => fold_of(shared, alike, sample, home))

  // The folds start in the groups' order, and have nothing but what the groups had.
  prove every fold in folds {
    every variant in fold.variants { variants.has(variant) }
  }

  prove every place, fold in folds { place_in(grouped(variants).keys(), fold.appearance) == place }

  folds.sort_by(
    fold => (fold.difference != 0, fold.difference - fold.head_start(weighting), -fold.uses)
  )
  folds
}

pub fn grouped(variants: [Variant]) -> Map<Appearance, List<Variant>> {
  variants.group_by(variant => appearance.of(variant.look))
}

pub spec fn place_in(order: [Appearance], shared: Appearance) -> Int { order.find(shared) else -1 }

// Folds that rank equally come as their appearances do in `order`.
pub spec fn keeps_ties_in(order: [Appearance], folds: [Fold], weighting: Weighting) -> Bool {
  every later in 0..folds.size {
    every earlier in 0..later {
      if ranks_as_high(folds[later], folds[earlier], weighting) {
        place_in(order, folds[earlier].appearance) < place_in(order, folds[later].appearance)
      }
    }
  }
}

// The ranking's rule. After an exact match, each fold's points count less its head start, and a tie
// goes to the more used.
pub spec fn ranks_as_high(upper: Fold, lower: Fold, weighting: Weighting) -> Bool {
  if (upper.difference == 0) != (lower.difference == 0) { return upper.difference == 0 }
  (mine, theirs) = (net_points(upper, weighting), net_points(lower, weighting))
  mine < theirs or (mine == theirs and upper.uses >= lower.uses)
}

spec fn net_points(fold: Fold, weighting: Weighting) -> Int {
  step = match weighting {
    :ties_only => 0
    :a_little => 1
    :a_lot => 4
  }

  fold.difference - step * [1, 10, 50, 200].count(threshold => fold.uses >= threshold)
}

// Among lookalikes of one status, her own family's come first. Within that family, and among the
// rest, fewer overrides come first, and then more uses.
spec fn is_in_order(variants: [Variant], sample: Look, home: Text?) -> Bool {
  every later, lower in variants {
    every upper in variants[..later] {
      mine = overrides.needed(upper.look, sample).size
      theirs = overrides.needed(lower.look, sample).size
      is_upper_hers = home == upper.component.family.name
      is_lower_hers = home == lower.component.family.name
      if upper.component.status == lower.component.status {
        if is_upper_hers != is_lower_hers {
          is_upper_hers
        } else {
          mine < theirs or (mine == theirs and upper.uses >= lower.uses)
        }
      }
    }
  }
}

// These are the harms that a ranking could do.
spec fn may_come_before(upper: Fold, lower: Fold, weighting: Weighting) -> Bool {
  // Nothing comes before an exact match.
  (lower.difference != 0 or upper.difference == 0)
    // Use never makes up for more than 0, 4 or 16 points.
    and upper.difference <= lower.difference + 4 * weighting.points
    // Only more use can make up for any.
    and (upper.difference <= lower.difference or upper.uses > lower.uses)
    and (upper.difference != lower.difference or upper.uses >= lower.uses)
}

fn fold_of(shared: Appearance, variants: [Variant], sample: Look, home: Text?) -> Fold {
  proved require not variants.is_empty()
  proved require every variant in variants { appearance.of(variant.look) == shared }
  claim result.appearance == shared
  claim result.difference == difference.between(shared, appearance.of(sample))
  claim (result.difference == 0) == (shared == appearance.of(sample))
  claim every variant in variants { result.variants.has(variant) }
  claim every variant in result.variants { variants.has(variant) }
  claim is_permutation(result.variants, variants)
  claim is_in_order(result.variants, sample, home)

  alike = variants.sorted_by(
    variant => (
      variant.is_retired(),
      variant.component.family.name != home,
      overrides.needed(variant.look, sample).size,
      -variant.uses,
    )
  )
  Fold {
    appearance: shared,
    difference: difference.between(shared, appearance.of(sample)),
    uses: alike.sum(variant => if variant.is_retired() { 0 } else { variant.uses }),
    variants: alike,
  }
}

// A retired component never ranks above a supported one with the same appearance, even if it's in
// the family that she works in.
pub proof fn retired_never_outranks(
  variants: [Variant],
  sample: Look,
  weighting: Weighting,
  home: Text?,
) {
  spec folds = rank(variants, sample, weighting, home)
  claim every i, retired_fold in folds {
    every j, supported_fold in folds {
      every m, retired in retired_fold.variants {
        every n, supported in supported_fold.variants {
          if retired.component.status == :retired
              and supported.component.status == :supported
              and appearance.of(retired.look) == appearance.of(supported.look) {
            i == j and n < m
          }
        }
      }
    }
  }
}
