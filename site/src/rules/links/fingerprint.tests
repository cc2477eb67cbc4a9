import ../catalog_text/examples { harbor }

fn is_harbor(text: Str) -> Bool {
  expect text != harbor
  of(catalog.read(text) catch _ { panic("it has a mistake") })
    == of(catalog.read(harbor) catch _ { panic("it has a mistake") })
}

fn swapped(first: Str, second: Str) -> Text {
  harbor.replace(first, "\0").replace(second, first).replace("\0", second)
}

test "a catalog is the same one with other comments, spacing or order" {
  expect is_harbor("// Ours.\n\n{harbor}\n")
  expect is_harbor(harbor.replace(" ", " \t").replace("\n", "\r\n"))
  expect is_harbor(swapped("option size regular small", "uses 12 tone=solid size=regular"))
}

test "it's another if anything that it says has changed" {
  for (before, after) in [
    ("corner:8", "corner:4"), ("uses 12", "uses 13"), (" retired", ""), ("Attic", "attic"),
    ("too easy", "easy"),
  ] {
    expect not is_harbor(harbor.replace(before, after))
  }

  expect not is_harbor(swapped("option tone solid quiet", "option size regular small"))
  expect not is_harbor(swapped("tone=solid fill:$action", "tone=quiet ink:$action"))
  attic = "family Attic What came before.\n"
  expect not is_harbor(harbor.replace(attic, "").replace("component Buy", "{attic}component Buy"))
}
