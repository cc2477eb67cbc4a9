fn choice(option: Str, value: Str) -> Choice {
  Choice { place: if option == "tone" { 0 } else { 1 }, option, value }
}

fn spelled(combinations: [List<Choice>]) -> List<Text> {
  combinations.map(combination => combination.map(it => it.value).join(" "))
}

const parent = Options {
  offered: [option_at(0, "tone", ["loud", "quiet"]), option_at(1, "size", ["s", "m", "l"])],
  bans: [
    Frozen.of(Ban { choices: [choice("size", "l"), choice("tone", "quiet")], reason: "Too big." }),
  ],
}

test "every combination is permitted but the banned one" {
  expect spelled(parent.permitted()) == ["loud s", "loud m", "loud l", "quiet s", "quiet m"]
  expect parent.objection([choice("tone", "quiet"), choice("size", "l")]) == "Too big."
  expect parent.objection([choice("tone", "loud"), choice("size", "l")]) is none
}

test "a combination has to answer each option once, with one of its values" {
  expect parent.permits([choice("tone", "loud"), choice("size", "s")])
  expect not parent.permits([choice("tone", "loud")])
  expect not parent.permits([choice("tone", "loud"), choice("tone", "loud")])
  expect not parent.permits([choice("tone", "loud"), choice("size", "xl")])
}

test "a component with no options has one combination" {
  expect spelled(Options {}.permitted()) == [""]
}

test "a child narrows and adds options, and keeps its parent's bans" {
  child = parent.extended(Options {
    offered: [option_at(2, "icon", ["no", "yes"]), option_at(1, "size", ["l"])],
  })

  expect spelled(child.permitted()) == ["loud l no", "loud l yes"]
}
