// Catalogs that several tests use.

pub const harbor = """
  family Harbor Our design system.
  component Core base
    shared brand:#2563eb action:$brand corner:8
    style ink:#ffffff height:40 padding:20 radius:$corner weight:600
    style hover_fill:shade ring_color:$action ring_width:2 ring_offset:2
  component Action extends Core
    option tone solid quiet
    option size regular small
    ban tone=quiet size=small because It would be too easy to miss.
    style tone=solid fill:$action
    style tone=quiet ink:$action
    style size=small height:32 padding:12
    uses 12 tone=solid size=regular
  component Buy extends Action
    shared brand:#15803d
  family Attic What came before.
  component OldAction extends Action retired
    option tone solid
    uses 900 size=regular tone=solid
  """

pub const plain = "family Plain\ncomponent Bare\n"

// Its fifth line has no component above it in its family.
pub const misplaced = """
  family Shop
  component Buy
    style fill:#2563eb
  family Admin
    style fill:#dc2626
  component Save
  """

// A line such as "option size v0 v1 v2".
pub fn option_line(name: Str, count: Int) -> Text {
  "option {name} {List.filled_by(count, at => "v{at}").join(" ")}\n"
}

pub const two_thousand = plain + option_line("a", 20) + option_line("b", 10) + option_line("c", 10)
