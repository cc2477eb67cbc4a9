// The shared values and base styles that every family builds on.
import ../rules/cascade { Rule, Styles }
import ../rules/component { Component }
import ../rules/family { Family }
import ../rules/notation { always, shared }

pub const families: List<Family> = [
  Family {
    place: 0,
    name: "Atlas",
    purpose: "The design system, which was meant to replace all the others.",
  },
  Family {
    place: 1,
    name: "Till",
    purpose: "The checkout team's fork of Atlas, made in a hurry before a sale.",
  },
  Family {
    place: 2,
    name: "Billboard",
    purpose: "Marketing's buttons, which came from an agency.",
  },
  Family { place: 3, name: "Console", purpose: "Small, dense buttons for the staff's own tools." },
  Family {
    place: 4,
    name: "Bedrock",
    purpose: "The original kit. It's retired, and still all over the product.",
  },
]

const values = """
  white:#ffffff gray-100:#f3f4f6 gray-300:#d1d5db gray-700:#374151 gray-900:#111827
  blue-100:#dbeafe blue-300:#93c5fd blue-600:#2563eb red-600:#dc2626 green-700:#15803d
  amber-400:#fbbf24 violet-600:#7c3aed pink-600:#db2777 teal-700:#0f766e cream:#fdf6e3

  action:$blue-600 on-action:$white danger:$red-600 focus:$action
  surface:$white text:$gray-900 line:$gray-300
  corner:6 corner-full:999 control-small:32 control-medium:40 control-large:48
  """

const base = """
  ink:$text height:$control-medium padding:16 radius:$corner font_size:14 weight:600
  hover_fill:shade ring_color:$focus ring_width:2 ring_offset:2 opacity:50
  """

// It's only there to be extended, so the catalog doesn't offer it.
pub const pressable = Component {
  name: "Pressable",
  family: families[0],
  about: "The base of every button.",
  styles: Styles { shared: shared(values), rules: [Rule { ..always(base), owner: "Pressable" }] },
}
