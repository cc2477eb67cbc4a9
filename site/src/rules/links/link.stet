// A look as it's written in the page's address: its values, in the order of the properties.
import ../looks/look { Look }
import ../looks/property { Property, Value }

pub fn write(look: Look) -> Text {
  Property.all.map(property => look.get(property).short()).join("~")
}

// It's none unless every property has a value that it accepts.
pub fn read(text: Str) -> Look? {
  parts = text.split('~').list()
  if parts.size != Property.all.size { return none }
  var look = Look {}
  for at, property in Property.all {
    value = try Value.read(parts[at])
    if not property.accepts(value) { return none }
    look.set(property, value)
  }

  look
}
