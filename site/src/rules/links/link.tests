import ../../catalog/made_up

test "every look in the catalog reads back" {
  for variant in made_up.read().variants { expect read(write(variant.look)) == variant.look }
}

test "a link that's cut short or out of range is refused" {
  text = write(Look { height: 33 })
  expect read(text) is not none
  expect read(text.cut_last('~').0) is none
  expect read(text.replace("~33~", "~900~")) is none
  expect read(text.replace("~33~", "~serif~")) is none
}
