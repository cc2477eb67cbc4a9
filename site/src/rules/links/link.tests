import ../../catalog/made_up

test "every look in the catalog reads back" {
  for variant in made_up.read().variants {
    expect read_look(write_look(variant.look)) == variant.look
  }
}

test "a link that's cut short or out of range is refused" {
  text = write_look(Look { height: 33 })
  expect read_look(text) is not none
  expect read_look(text.cut_last('~').0) is none
  expect read_look(text.replace("~33~", "~900~")) is none
  expect read_look(text.replace("~33~", "~serif~")) is none
}

const blank = Link {
  look: Look {},
  label: "",
  turned_off: [],
  weighting: :a_little,
  pinned_ids: [],
  home: none,
}

// It panics at a name that `write` has, and Parameter lacks.
fn parsed(address: Str) -> Query {
  Map.of(address.trim_prefix("?").split('&').list(), pair => {
    (name, value) = pair.cut('=')
    parameter = Parameter.from_name(name) else panic("the page wouldn't read it")
    (parameter, value?.percent_decode() else panic("it can't be decoded"))
  })
}

test "all that a link holds reads back, with the made-up catalog or another" (
  label: Text,
  weighting: Weighting,
  home: Text?,
) {
  catalog_code = each<Str>(made_up_code, "0123456789ab")
  full = Link {
    look: Look { height: 33 },
    label,
    turned_off: ["Till", "Bedrock"],
    weighting,
    pinned_ids: ["Btn.default.sm", "Go"],
    home,
  }

  for link in [blank, full] {
    query = parsed(write(link, catalog_code))
    expect read(query, blank) == link and catalog_code_in(query) == catalog_code
    expect not is_damaged(query)
  }
}

test "only a link that names no catalog has its families in lower case" {
  var query = Query()
  query[:without] = "Atlas~till"
  expect read(query, blank).turned_off == ["Till"]
  query[:catalog] = made_up_code
  expect read(query, blank).turned_off == ["Atlas", "till"]
}
