import ./notation { always, choices, shared, when }

const parent = Styles {
  shared: shared("blue:#0000ff action:$blue corner:4"),
  rules: [
    always("fill:$action hover_fill:shade radius:$corner height:40"),
    when("size=small", "height:28"),
    when("size=small tone=quiet", "height:24 fill:#ffffff"),
  ],
}

test "a rule applies only if all of its choices were made, and the last one wins" {
  expect parent.look(choices("size=large tone=quiet")).height == 40
  expect parent.look(choices("size=small tone=loud")).height == 28
  expect parent.look(choices("size=small tone=quiet")).height == 24
}

test "a shared value is followed to its end" {
  trace = parent.trace([], :fill)
  expect trace.value.short() == "#0000ff" and trace.through == ["action", "blue"]
}

test "a property that nothing sets has its default" {
  trace = parent.trace([], :weight)
  expect trace.value == :number(400) and trace.sources.is_empty()
}

test "a child's rule beats its parent's, however particular that is" {
  child = parent.extended(Styles { rules: [Rule { ..always("height:50"), owner: "Child" }] })
  trace = child.trace(choices("size=small tone=quiet"), :height)
  expect trace.value == :number(50)
  expect trace.sources.map(source => source.owner) == ["", "", "", "Child"]
}

test "a child's shared value reaches the rules that it inherits, and the hover shade" {
  look = parent.extended(Styles { shared: shared("action:#ff0000") }).look([])
  expect look.fill == paint.hex("#ff0000") and look.hover_fill == paint.hex("#db0000")
  expect look.radius == 4
}

test "broken styles are refused" {
  circle = parent.extended(Styles { shared: shared("blue:$action") })
  expect circle.look([]) fails Broken.circular(Setting { word: "blue:$action", .. })
  expect Styles { rules: [always("fill:$gone")] }.look([]) fails Broken.unknown(Setting {
    word: "fill:$gone",
    ..,
  })

  expect Styles { rules: [always("height:#ffffff")] }.look([]) fails Broken.unsuitable(
    :height, _, _,
  )
  expect Styles { rules: [always("fill:shade")] }.look([]) fails Broken.unsuitable(:fill, _, _)
}

test "each of a look's faults is found" {
  expect parent.faults([]).is_empty()
  expect Styles { rules: [always("ink:$gone height:70 radius:4 opacity:shade")] }.faults([])
    is [:unknown(_), :unsuitable(:height, _, _), :unsuitable(:opacity, _, _)]
}
