// What a link holds, and how the page's address spells it.
import ../../catalog/made_up
import ../looks/look { Look }
import ../looks/property { Property, Value }
import ../matching/ranking { Weighting }
import ./fingerprint

// No field has a default, so the compiler names each place that a new one has to be added to.
pub data Link {
  look: Look,
  label: Text,
  turned_off: List<Text>,
  weighting: Weighting,
  pinned_ids: List<Text>,
  home: Text?,
}

// The names in a link's query. Links that people already have depend on these.
pub type Parameter = look | label | without | use | pins | catalog | family

// Those of them that an address has, decoded.
pub type Query = Map<Parameter, Text>

// A link to the made-up catalog doesn't name it, and has the families that are off in lower case.
const made_up_code = fingerprint.of(made_up.read())
const made_up_families = made_up.read().families.map(family => family.name)

pub fn write(link: Link, catalog_code: Str) -> Href {
  Link { look, label, turned_off, weighting, pinned_ids, home } = link
  is_made_up = catalog_code == made_up_code
  without = write_list(if is_made_up { turned_off.map(it => it.lower_ascii()) } else { turned_off })

  var query: Href = "?look={write_look(look)}&label={label}&without={without}"
  query = "{query}&use={weighting.name}&pins={write_list(pinned_ids)}"
  if not is_made_up { query = "{query}&catalog={catalog_code}" }
  if home is some(name) { query = "{query}&family={name}" }
  query
}

// A sample or a weighting that's missing, or can't be read, is as on a first visit. The families
// and the pins may not be in the catalog that's being searched.
pub fn read(query: Query, first_visit: Link) -> Link {
  look = look_in(query)
  without = read_list(query.get(:without))
  Link {
    look: look else first_visit.look,
    label: if look is none { first_visit.label } else { query.get(:label) else "" },
    turned_off: if query.has(:catalog) {
      without
    } else {
      made_up_families.filter(name => without.has(name.lower_ascii()))
    },
    weighting: Weighting.from_name(query.get(:use) else "") else first_visit.weighting,
    pinned_ids: read_list(query.get(:pins)),
    home: query.get(:family),
  }
}

pub fn catalog_code_in(query: Query) -> Text { query.get(:catalog) else made_up_code }

pub fn is_damaged(query: Query) -> Bool { query.has(:look) and look_in(query) is none }

fn look_in(query: Query) -> Look? { read_look(try query.get(:look)) }

// Its values, in the order of the properties.
pub fn write_look(look: Look) -> Text {
  write_list(Property.all.map(property => look.get(property).short()))
}

// It's none unless every property has a value that it accepts.
fn read_look(text: Str) -> Look? {
  parts = read_list(text)
  if parts.size != Property.all.size { return none }
  var look = Look {}
  for at, property in Property.all {
    value = try Value.read(parts[at])
    if not property.accepts(value) { return none }
    look.set(property, value)
  }

  look
}

fn write_list(items: [Text]) -> Text { items.join("~") }

fn read_list(text: Str?) -> List<Text> {
  if text is some(items) and not items.is_empty() {
    items.split('~').list().map(it => Text(it))
  } else {
    []
  }
}
