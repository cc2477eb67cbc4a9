// What to tell the engineer, given the ranked results.
import ./ranking { Fold }

pub table Closeness | headline: Str {
  same              | "You already have this button."
  close             | "You very nearly have this button."
  related           | "You have a relative of this button."
  far               | "Your best option looks quite different."
}

pub table closeness(points: Int) -> Closeness {
  ..=0   => :same
  1..=8  => :close
  9..=30 => :related
  else   => :far
}

// The best-ranked result that has a supported variant.
pub fn recommended(folds: [Fold]) -> Fold? {
  // A retired component is never recommended.
  claim if result is some(fold) { fold.lead().component.status == :supported }

  folds.first_where(fold => not fold.lead().is_retired())
}

// A retired result that looks closer than the recommended one, and so needs a word of warning.
pub fn tempting(folds: [Fold], recommended: Fold) -> Fold? {
  folds.first_where(fold => fold.lead().is_retired() and fold.difference < recommended.difference)
}

expect [0, 1, 8, 9, 30, 31].map(closeness) == [:same, :close, :close, :related, :related, :far]
