import ../catalog_text/catalog
import ../components/component { Status }

fn made(
  name: Str,
  styles: Str,
  uses: u16 = 0,
  status: Status = :supported,
  family: Str = "Kit",
) -> Variant {
  heading = "component {name} {if status == :retired { "retired" } else { "" }}"
  read = catalog.read("family {family}\n{heading}\nstyle {styles}\nuses {uses}") catch _ {
    panic("it has a mistake")
  }

  read.variants[0]
}

const sample = Look { height: 40 }

fn ranked(variants: [Variant], weighting: Weighting = :a_little, home: Text? = none) -> List<Text> {
  rank(variants, sample, weighting, home).map(fold => fold.variants.map(it => it.id).join(" "))
}

test "nothing gives nothing" { expect ranked([]).is_empty() }

test "a supported twin leads, though the retired one is more used and needs fewer overrides" {
  old = made("Old", "height:40", uses: 900, status: :retired)
  expect ranked([old, made("New", "height:40 opacity:20")]) == ["New Old"]
}

test "among supported twins, fewer overrides come first, and then more uses" {
  twins = [
    made("Dim", "height:40 opacity:20", uses: 90),
    made("Rare", "height:40", uses: 1),
    made("Common", "height:40", uses: 2),
  ]
  expect ranked(twins) == ["Common Rare Dim"]
  expect rank(twins, sample, :a_little, none)[0].uses == 93
}

test "buttons that differ only in a radius that can't be seen fold together" {
  expect ranked([made("Round", "height:40 radius:20"), made("Square", "height:40")])
    == ["Square Round"]
  edge = each("fill:white", "border_width:1 border_color:black", "shadow:soft")
  expect ranked([made("Round", "{edge} radius:20"), made("Square", edge)]).size == 2
}

test "use is worth as much as the weighting says" {
  variants = [
    made("Near", "height:41"),
    made("Used", "height:43", uses: 50),
    made("Everywhere", "height:56", uses: 200),
    made("Exact", "height:40"),
  ]
  expect ranked(variants, :ties_only) == ["Exact", "Near", "Used", "Everywhere"]
  expect ranked(variants, :a_little) == ["Exact", "Used", "Near", "Everywhere"]
  expect ranked(variants, :a_lot) == ["Exact", "Used", "Everywhere", "Near"]
}

test "a retired component's uses earn it nothing" {
  old = made("Old", "height:42", uses: 900, status: :retired)
  expect ranked([old, made("Near", "height:41")], :a_lot) == ["Near", "Old"]
}

test "her family's twins come first, and both they and the rest keep their order" {
  twins = [
    made("Rare", "height:40", uses: 1),
    made("MyDim", "height:40 opacity:20", uses: 9, family: "Mine"),
    made("Common", "height:40", uses: 90, family: "Other"),
    made("MyRare", "height:40 opacity:30", family: "Mine"),
    made("MyTied", "height:40 opacity:40", family: "Mine"),
    made("MyExact", "height:40", family: "Mine"),
  ]
  expect ranked(twins, home: "Mine") == ["MyExact MyDim MyRare MyTied Common Rare"]
  expect ranked(twins, home: each(none, "mine", "Missing"))
    == ["Common Rare MyExact MyDim MyRare MyTied"]
}

test "her family's retired twin only passes other retired ones" {
  twins = [
    made("Old", "height:40", uses: 900, status: :retired),
    made("MyOld", "height:40 opacity:20", status: :retired, family: "Mine"),
    made("New", "height:40 opacity:20"),
  ]
  expect ranked(twins) == ["New Old MyOld"]
  expect ranked(twins, home: "Mine") == ["New MyOld Old"]
}

test "her family doesn't even win a tie with a button that looks different" {
  variants = [made("Tall", "height:41"), made("MyShort", "height:39", family: "Mine")]
  expect ranked(variants, home: "Mine") == ["Tall", "MyShort"]
  expect ranked(variants.reversed(), home: "Kit") == ["MyShort", "Tall"]
}

expect [0, 1, 9, 10, 49, 50, 199, 200].map(popularity) == [0, 1, 1, 2, 2, 3, 3, 4]
