// The proof that the family that she works in never changes which buttons share a card, or the
// cards' points, uses or order. Nothing here runs.
import ../components/variant { Variant }
import ../looks/look { Look }
import ./appearance { Appearance }
import ./difference
import ./ranking {
  Fold, Weighting, grouped, keeps_ties_in, place_in, popularity, rank, ranks_as_high,
}

pub proof fn home_changes_no_card(
  variants: [Variant],
  sample: Look,
  weighting: Weighting,
  home: Text?,
) {
  spec hers = rank(variants, sample, weighting, home)
  spec usual = rank(variants, sample, weighting, none)
  claim hers.size == usual.size
  claim every place, fold in hers {
    is_permutation(fold.variants, usual[place].variants)
      and fold.difference == usual[place].difference
      and fold.uses == usual[place].uses
  }

  // Both have the same cards, and those can only be in one order.
  spec order = grouped(variants).keys()
  cards_are_shared(hers, usual, variants, sample)
  cards_are_shared(usual, hers, variants, sample)
  cards_are_sorted(hers, order, weighting)
  cards_are_sorted(usual, order, weighting)  // It's the same order, whichever family is hers.
  same_members_sorted(
    hers.map(card_of),
    usual.map(card_of),
    (a, b) => precedes(a, b, order, weighting),
  )
}

// All that decides a fold's rank.
spec data Card { appearance: Appearance, difference: Int, uses: Int }

spec fn card_of(fold: Fold) -> Card {
  Card { appearance: fold.appearance, difference: fold.difference, uses: fold.uses }
}

// The ranking's order, with its ties settled.
spec fn precedes(a: Card, b: Card, order: [Appearance], weighting: Weighting) -> Bool {
  a_points = a.difference - popularity(a.uses) * weighting.points
  b_points = b.difference - popularity(b.uses) * weighting.points
  if (a.difference == 0) != (b.difference == 0) { return a.difference == 0 }
  if a_points != b_points { return a_points < b_points }
  if a.uses != b.uses { return a.uses > b.uses }
  place_in(order, a.appearance) < place_in(order, b.appearance)
}

// The fold has just the variants of its appearance, and that appearance's points.
spec fn is_whole(fold: Fold, variants: [Variant], sample: Look) -> Bool {
  is_permutation(fold.variants, variants.filter(it => appearance.of(it.look) == fold.appearance))
    and fold.difference == difference.between(fold.appearance, appearance.of(sample))
}

proof fn cards_are_shared(these: [Fold], those: [Fold], variants: [Variant], sample: Look) {
  require every fold in these { is_whole(fold, variants, sample) }
  require every fold in those { is_whole(fold, variants, sample) }
  require every fold in these {
    any other in those { other.appearance == fold.appearance }
  }

  claim every card in these.map(card_of) { those.map(card_of).has(card) }

  prove every fold in these {
    every other in those {
      if other.appearance == fold.appearance { other.uses == fold.uses }
    }
  } by {
    uses_agree(fold, other, variants, sample)
  }
}

proof fn uses_agree(a: Fold, b: Fold, variants: [Variant], sample: Look) {
  require is_whole(a, variants, sample) and is_whole(b, variants, sample)
  claim if a.appearance == b.appearance { a.uses == b.uses }
}

proof fn cards_are_sorted(folds: [Fold], order: [Appearance], weighting: Weighting) {
  require every later in 0..folds.size {
    every earlier in 0..later { ranks_as_high(folds[earlier], folds[later], weighting) }
  }

  require keeps_ties_in(order, folds, weighting)
  claim folds.map(card_of).strictly_sorted((a, b) => precedes(a, b, order, weighting))
}
