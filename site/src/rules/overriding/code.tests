import ../../catalog/made_up
import ../../catalog/samples { digest, every_sample }
import ../catalog_text/catalog
import ../looks/look { Look }
import ../looks/paint

test "each override is written in its own state's block" {
  sample = Look {
    fill: paint.white,
    tracking: 8,
    shadow: :hard,
    hover_fill: paint.black,
    grayscale: 40,
  }

  expect stylesheet(overrides.needed(Look {}, sample), sample) == """
    .adjusted-ffb287aaf6 \{
      background-color: #ffffff !important;
      box-shadow: 3px 3px 0 #111827 !important;
      letter-spacing: 0.08em !important;
    }

    .adjusted-ffb287aaf6:hover:not(:disabled) \{
      background-color: #000000 !important;
    }

    .adjusted-ffb287aaf6:disabled \{
      filter: grayscale(40%) !important;
    }
    """
  expect stylesheet([], sample) == ""
}

test "a new border is written whole, and a new fill comes with the hover fill" {
  sample = Look { fill: paint.white, border_width: 2 }
  expect stylesheet(overrides.needed(Look {}, sample), sample) == """
    .adjusted-22a715219b \{
      background-color: #ffffff !important;
      border: 2px solid transparent !important;
    }

    .adjusted-22a715219b:hover:not(:disabled) \{
      background-color: transparent !important;
    }
    """
}

test "a ring is written whole, whichever of its properties differs" {
  sample = Look { ring_color: paint.white, ring_width: 3, ring_offset: 2 }
  look = each(
    Look { ..sample, ring_color: paint.black },
    Look { ..sample, ring_width: 0 },
    Look { ..sample, ring_offset: 0 },
  )
  expect blocks("&", overrides.needed(look, sample), sample) == """
    &:focus-visible \{
      outline: 3px solid #ffffff !important;
      outline-offset: 2px !important;
    }
    """
}

test "a tag has only the options that are left to choose" {
  chip =
    made_up.read().variants.first_where(it => it.title() == "Chip idle") else panic("it's gone")
  expect tag(chip, "A < B", Look { ..chip.look, height: 64 })
    == "<Chip state=\"idle\" class=\"adjusted-a173168dcd\">\n  A &lt; B\n</Chip>"
  expect tag(chip, "Go", chip.look) == "<Chip state=\"idle\">\n  Go\n</Chip>"
}

test "two sets of overrides have the same class just when they have the same CSS" {
  variants = made_up.read().variants
  var rules_by_class = Map<Text, Text>(), class_by_rules = Map<Text, Text>()
  for sample in every_sample() {
    for variant in variants {
      if variant.look == sample { continue }
      sheet = stylesheet(overrides.needed(variant.look, sample), sample)
      class = sheet.cut(' ').0.cut(':').0
      rules = sheet.replace(class, "&")
      expect rules_by_class.get_or_insert(class, rules) == rules
      expect class_by_rules.get_or_insert(rules, class) == class
    }
  }
}

// The CSS for each made-up button and each sample, among the sets that touch the ring or the rest.
fn sheets(touches_ring: Bool) -> List<Text> {
  variants = made_up.read().variants
  every_sample().flat_map(sample => {
    variants
      .map(variant => overrides.needed(variant.look, sample))
      .filter(needed => needed.any(it => it.property.state == :focused) == touches_ring)
      .map(needed => stylesheet(needed, sample))
  })
}

// People have copied these into their apps, under classes that are named after them.
test "the made-up buttons' overrides have their recorded CSS and classes" {
  (without_ring, with_ring) = (sheets(false), sheets(true))
  expect (without_ring.size, digest(without_ring)) == (1890, "940eb9de6ab1b43d")
  expect (with_ring.size, digest(with_ring)) == (12_506, "fa339637ef838e8f")
}

test "an option that's called class shares that attribute with the overrides" {
  go = catalog.read(
    "family Kit\ncomponent Go\noption class loud quiet\noption size s m"
  ).variants[0]
  expect tag(go, "Go", go.look) == "<Go size=\"s\" class=\"loud\">\n  Go\n</Go>"
  expect tag(go, "Go", Look { height: 64 })
    == "<Go size=\"s\" class=\"loud adjusted-a173168dcd\">\n  Go\n</Go>"
}
