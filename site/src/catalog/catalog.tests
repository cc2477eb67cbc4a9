import ../rules/options { Choice }
import ../rules/paint { hex }

fn found(id: Str) -> Variant {
  variants().first_where(it => it.id == id) else panic("no such id")
}

test "each component has as many variants as its options and bans leave" {
  counts = components.map(it => (it.name, variants().count(v => v.component.name == it.name)))

  // Button has 4 × 3 × 2, less 3 ghost pills and 2 large dangers.
  expect counts == [("Button", 19), ("DialogAction", 5), ("Chip", 2)]
}

test "no two variants share an id" {
  expect Set.of(variants().map(it => it.id)).size == variants().size
}

test "every use that's counted is of a permitted combination" {
  counted = components.sum(component => component.uses.sum(((_, count)) => Int(count)))
  expect variants().sum(it => it.uses) == counted
}

test "every rule and ban names choices that the component or an ancestor has" {
  for component in components {
    line = components.filter(it => it.name == component.name or component.ancestors.has(it.name))
    known: List<Choice> = line.flat_map(it => it.options.combinations().flat_map(each => each))
    for rule in component.styles.rules { expect rule.when.all(choice => known.has(choice)) }
    for ban in component.options.bans { expect ban.choices.all(choice => known.has(choice)) }
  }
}

test "a chip takes something from each of its three generations" {
  chip = found("Chip.secondary.small.pill.selected")
  expect chip.title() == "Chip selected" and chip.component.ancestors == ["Button", "Pressable"]
  expect (chip.look.ring_width, chip.look.height, chip.look.fill) == (2, 32, hex("#dbeafe"))
  expect chip.uses == 22
}
