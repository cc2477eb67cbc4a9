// What has to be overridden to turn a component's look into the sample.
import ../looks/look { Look }
import ../looks/property { Property, Value }

pub data Override { property: Property, from: Value, to: Value }

pub fn needed(look: Look, sample: Look) -> List<Override> {
  // Applying the listed overrides reproduces every property of the sample exactly.
  claim applied(look, result) == sample

  // Nobody is told to override something that's already right.
  claim every override in result {
    override.from == look.get(override.property) and override.from != override.to
  }

  claim result.is_empty() == (look == sample)

  var overrides = List<Override>()
  for at, property in Property.all {
    invariant every other: Property {
      applied(look, overrides).get(other)
        == if Int(other) < at { sample.get(other) } else { look.get(other) }
    }

    (from, to) = (look.get(property), sample.get(property))
    if from != to { overrides.push(Override { property, from, to }) }
  }

  overrides
}

// Each override is set in turn, so a later one wins.
pub fn applied(look: Look, overrides: [Override]) -> Look {
  last = overrides.last() else return look
  var changed = applied(look, overrides[..overrides.size - 1])
  changed.set(last.property, last.to)
  changed
}

test "only the properties that differ are listed, in any state" {
  overrides = needed(Look { radius: 4 }, Look { radius: 8, opacity: 30 })
  expect overrides == [
    Override { property: :radius, from: :number(4), to: :number(8) },
    Override { property: :opacity, from: :number(50), to: :number(30) },
  ]
}

test "a look needs no overrides to match itself" {
  look = Look { radius: 4, shadow: :hard }
  expect needed(look, look).is_empty()
}
