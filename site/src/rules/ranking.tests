import ./catalog
import ./component { Status }

fn made(name: Str, styles: Str, uses: u16 = 0, status: Status = :supported) -> Variant {
  heading = "component {name} {if status == :retired { "retired" } else { "" }}"
  read = catalog.read("family Kit\n{heading}\nstyle {styles}\nuses {uses}") catch _ {
    panic("it has a mistake")
  }

  read.variants[0]
}

const sample = Look { height: 40 }

fn ranked(variants: [Variant], weighting: Weighting = :a_little) -> List<Text> {
  rank(variants, sample, weighting).map(fold => fold.variants.map(it => it.id).join(" "))
}

test "nothing gives nothing" { expect ranked([]).is_empty() }

test "a supported twin leads, though the retired one is more used and needs fewer overrides" {
  old = made("Old", "height:40", uses: 900, status: :retired)
  expect ranked([old, made("New", "height:40 opacity:20")]) == ["New Old"]
}

test "among supported twins, fewer overrides come first, and then more uses" {
  twins = [
    made("Dim", "height:40 opacity:20", uses: 90),
    made("Rare", "height:40", uses: 1),
    made("Common", "height:40", uses: 2),
  ]
  expect ranked(twins) == ["Common Rare Dim"]
  expect rank(twins, sample, :a_little)[0].uses == 93
}

test "buttons that differ only in a radius that can't be seen fold together" {
  expect ranked([made("Round", "height:40 radius:20"), made("Square", "height:40")])
    == ["Square Round"]
  edge = each("fill:white", "border_width:1 border_color:black", "shadow:soft")
  expect ranked([made("Round", "{edge} radius:20"), made("Square", edge)]).size == 2
}

test "use is worth as much as the weighting says" {
  variants = [
    made("Near", "height:41"),
    made("Used", "height:43", uses: 50),
    made("Everywhere", "height:56", uses: 200),
    made("Exact", "height:40"),
  ]
  expect ranked(variants, :ties_only) == ["Exact", "Near", "Used", "Everywhere"]
  expect ranked(variants, :a_little) == ["Exact", "Used", "Near", "Everywhere"]
  expect ranked(variants, :a_lot) == ["Exact", "Used", "Everywhere", "Near"]
}

test "a retired component's uses earn it nothing" {
  old = made("Old", "height:42", uses: 900, status: :retired)
  expect ranked([old, made("Near", "height:41")], :a_lot) == ["Near", "Old"]
}

expect [0, 1, 9, 10, 49, 50, 199, 200].map(popularity) == [0, 1, 1, 2, 2, 3, 3, 4]
