import ../rules/components/options { Choice }
import ../rules/components/variant { Variant }
import ../rules/looks/paint { hex }

fn variants() -> List<Variant> { read().variants }

fn found(id: Str) -> Variant {
  variants().first_where(it => it.id == id) else panic("no such id")
}

test "each component has as many variants as its options and bans leave" {
  counts =
    read().components.map(it => (it.name, variants().count(v => v.component.name == it.name)))

  expect counts == [
    ("Button", 4 * 3 * 2 - 3 - 2), ("DialogAction", 3 * 2 - 1), ("Chip", 2),
    ("PayButton", 2 * 2 * 2 - 2), ("QuickBuy", 2), ("WalletButton", 2 * 2),
    ("Cta", 3 * 3 * 2 * 2 - 4 - 6), ("StoryLink", 2 * 2),
    // One combination breaks both of ToolButton's bans, and CommandButton inherits them.
    ("ToolButton", 3 * 3 * 3 - 3 - 3 + 1), ("CommandButton", 2 * 2 * 2 - 2),
    ("Btn", 4 * 3 - 1), ("BtnCompat", 4 * 3 - 1),
  ]
}

test "no two variants share an id" {
  expect Set.of(variants().map(it => it.id)).size == variants().size
}

test "every use that's counted is of a permitted combination" {
  counted = read().components.sum(component => component.uses.values().sum(count => Int(count)))
  expect variants().sum(it => it.uses) == counted
}

test "every rule and ban names choices that the component or an ancestor has" {
  components = read().components
  for component in components {
    line =
      read().components.filter(it => it.name == component.name or component.ancestors.has(it.name))
    known: List<Choice> = line.flat_map(it => it.options.combinations().flat_map(each => each))
    for rule in component.styles.rules { expect rule.when.all(choice => known.has(choice)) }
    for ban in component.options.bans { expect ban.choices.all(choice => known.has(choice)) }
  }
}

test "a chip takes something from each of its three generations" {
  chip = found("Chip.secondary.small.pill.selected")
  expect chip.title() == "Chip selected" and chip.component.ancestors == ["Button", "Pressable"]
  expect (chip.look.ring_width, chip.look.height, chip.look.fill) == (2, 32, hex("#dbeafe"))
  expect chip.uses == 22
}

test "a fork's shared value reaches all that its parent derives from it" {
  pay = found("PayButton.primary.medium.rounded.flat")
  expect pay.look.fill == hex("#15803d") and pay.look.ring_color == hex("#15803d")
  expect pay.component.styles.trace(pay.combination, :ring_color).through.map(it => it.text)
    == ["focus", "action", "green-700"]
}
