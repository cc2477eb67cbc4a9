// What to tell the engineer, given the ranked results.
import ../components/variant { Variant }
import ../looks/look { Look }
import ../overriding/overrides
import ./appearance
import ./difference
import ./ranking { Fold, Weighting }

pub table Closeness | headline: Str {
  same              | "You already have this button."
  close             | "You very nearly have this button."
  related           | "You have a relative of this button."
  far               | "Your best option looks quite different."
}

pub table closeness(points: Int) -> Closeness {
  ..=0   => :same
  1..=8  => :close
  9..=30 => :related
  else   => :far
}

// The best-ranked result that has a supported variant.
pub fn recommended(folds: [Fold]) -> Fold? {
  // A retired component is never recommended.
  claim if result is some(fold) { fold.lead().component.status == :supported }

  claim (result is none) == every fold in folds { not has_supported(fold) }
  claim if result is some(fold) {
    any place in 0..folds.size {
      folds[place] == fold and every above in folds[..place] { not has_supported(above) }
    }
  }

  folds.first_where(fold => not fold.lead().is_retired())
}

spec fn has_supported(fold: Fold) -> Bool {
  any variant in fold.variants { variant.component.status == :supported }
}

// A retired result that looks closer than the recommended one, and so needs a word of warning.
pub fn tempting(folds: [Fold], recommended: Fold) -> Fold? {
  claim (result is none) == every fold in folds {
    has_supported(fold) or fold.difference >= recommended.difference
  }

  claim if result is some(fold) {
    folds.has(fold) and not has_supported(fold) and fold.difference < recommended.difference
  }

  folds.first_where(fold => fold.lead().is_retired() and fold.difference < recommended.difference)
}

spec fn points_off(variant: Variant, sample: Look) -> Int {
  difference.between(appearance.of(variant.look), appearance.of(sample))
}

// The harm: she builds a sixth button, or takes a poor match, though a good one was searched.
pub proof fn no_good_button_is_passed_over(
  variants: [Variant],
  sample: Look,
  weighting: Weighting,
  home: Text?,
  other: Variant,
) {
  require variants.has(other) and other.component.status == :supported

  spec folds = ranking.rank(variants, sample, weighting, home)
  claim recommended(folds) is some(fold)
    and variants.has(fold.lead())
    and points_off(fold.lead(), sample) <= points_off(other, sample) + 4 * weighting.points

  // If a supported button looks the same, she's sent to one that does.
  claim if appearance.of(other.look) == appearance.of(sample) and recommended(folds) is some(fold) {
    appearance.of(fold.lead().look) == appearance.of(sample)
  }

  // If one is right just as it is, she has nothing to override, unless that would take her out of
  // her own family.
  claim if other.look == sample and recommended(folds) is some(fold) {
    fold.lead().look == sample
      or (fold.lead().component.family.name == home and other.component.family.name != home)
  }

  // She's never sent to another family for a look that her own supports.
  claim if other.component.family.name == home
      and recommended(folds) is some(fold)
      and appearance.of(fold.lead().look) == appearance.of(other.look) {
    fold.lead().component.family.name == home
  }

  // The other button's fold has a supported variant, so the recommended one is that or ranks above.
  prove any it in folds { it.variants.has(other) }
  prove folds.first_where(it => it.variants.has(other)) is not none
  if folds.first_where(it => it.variants.has(other)) is some(other_fold)
      and recommended(folds) is some(fold) {
    prove has_supported(other_fold)
    prove other_fold.difference == points_off(other, sample)
    prove fold.difference == points_off(fold.lead(), sample)
    prove fold == other_fold
      or (fold.appearance != other_fold.appearance
        and ranking.ranks_as_high(fold, other_fold, weighting))
    prove if appearance.of(other.look) == appearance.of(sample) { fold == other_fold }
    prove if appearance.of(fold.lead().look) == appearance.of(other.look) { fold == other_fold }
    prove if other.component.family.name == home { other_fold.lead().component.family.name == home }
    prove if other.look == sample { overrides.needed(other.look, sample).size == 0 }
    prove if other.look == sample
        and (fold.lead().component.family.name != home or other.component.family.name == home) {
      overrides.needed(fold.lead().look, sample).size == 0
    }
  }
}

expect [0, 1, 8, 9, 30, 31].map(closeness) == [:same, :close, :close, :related, :related, :far]
