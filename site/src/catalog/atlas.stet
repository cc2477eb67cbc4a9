import ../rules/cascade { Styles }
import ../rules/component { Component, extend }
import ../rules/notation { always, ban, option, shared, when }
import ../rules/options { Options }
import ./foundation { families, pressable }

pub const button = extend(pressable, Component {
  name: "Button",
  family: families[0],
  about: "The button that everyone is supposed to use.",
  options: Options {
    offered: [
      option("variant", "primary secondary ghost danger"),
      option("size", "small medium large"),
      option("shape", "rounded pill"),
    ],
    bans: [
      ban("variant=ghost shape=pill", "A ghost has no outline to round."),
      ban("variant=danger size=large", "A destructive action is never the biggest thing in sight."),
    ],
  },
  styles: Styles {
    rules: [
      when("variant=primary", "fill:$action ink:$on-action"),
      when("variant=secondary", "fill:$surface border_width:1 border_color:$line"),
      when("variant=ghost", "ink:$action"),
      when("variant=danger", "fill:$danger ink:$white ring_color:$danger"),
      when("size=small", "height:$control-small padding:12 font_size:13"),
      when("size=large", "height:$control-large padding:24 font_size:16"),
      when("shape=pill", "radius:$corner-full"),
    ],
  },
  uses: Map.of_pairs<Text, u16>([
    ("primary medium rounded", 214), ("primary small rounded", 61), ("primary large rounded", 38),
    ("primary medium pill", 9), ("primary large pill", 4), ("secondary medium rounded", 187),
    ("secondary small rounded", 96), ("secondary large rounded", 12), ("ghost medium rounded", 73),
    ("ghost small rounded", 44), ("danger medium rounded", 29), ("danger small rounded", 7),
  ]),
})

pub const dialog_action = extend(button, Component {
  name: "DialogAction",
  family: families[0],
  about: "A Button for the foot of a dialog.",
  options: Options {
    offered: [
      option("variant", "primary secondary danger"),
      option("size", "medium"),
      option("shape", "rounded"),
      option("emphasis", "normal strong"),
    ],
    bans: [ban("variant=secondary emphasis=strong", "Cancel never competes with the main action.")],
  },
  styles: Styles {
    rules: [always("ring_offset:0 ring_width:3"), when("emphasis=strong", "weight:700 padding:24")],
  },
  uses: Map.of_pairs<Text, u16>([
    ("primary medium rounded normal", 48), ("secondary medium rounded normal", 66),
    ("danger medium rounded normal", 11), ("danger medium rounded strong", 17),
  ]),
})

pub const chip = extend(button, Component {
  name: "Chip",
  family: families[0],
  about: "A small Button that turns a filter on or off.",
  options: Options {
    offered: [
      option("variant", "secondary"),
      option("size", "small"),
      option("shape", "pill"),
      option("state", "idle selected"),
    ],
  },
  styles: Styles {
    shared: shared("tint:$blue-100"),
    rules: [
      always("weight:500"),
      when("state=selected", "fill:$tint ink:$action border_color:$blue-300"),
    ],
  },
  uses: Map.of_pairs<Text, u16>([("secondary small pill idle", 35), ("secondary small pill selected", 22)]),
})
