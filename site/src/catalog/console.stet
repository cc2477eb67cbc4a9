import ../rules/cascade { Styles }
import ../rules/component { Component, extend }
import ../rules/notation { always, ban, option, shared, when }
import ../rules/options { Options }
import ./foundation { families, pressable }

pub const tool_button = extend(pressable, Component {
  name: "ToolButton",
  family: families[3],
  about: "A toolbar's button. The roomy ones were drawn to pass for Atlas.",
  options: Options {
    offered: [
      option("intent", "neutral accent destructive"),
      option("frame", "solid outline bare"),
      option("density", "compact cozy roomy"),
    ],
    bans: [
      ban("intent=destructive frame=bare", "A destructive action has to look like a button."),
      ban("intent=destructive density=compact", "It would be too easy to hit by accident."),
    ],
  },
  styles: Styles {
    rules: [
      always("weight:500 font_size:12 radius:4 ring_offset:0 opacity:40"),
      when("intent=neutral", "fill:$gray-100 ink:$text"),
      when("intent=accent", "fill:$action ink:$action"),
      when("intent=destructive", "fill:$danger ink:$danger"),
      when("intent=accent frame=solid", "ink:$on-action"),
      when("intent=destructive frame=solid", "ink:$white"),
      when("frame=outline", "fill:$surface border_width:1 border_color:$line"),
      when("frame=bare", "fill:transparent"),
      when("density=compact", "height:24 padding:8"),
      when("density=cozy", "height:28 padding:10"),
      when("density=roomy", "height:$control-small padding:12 radius:$corner"),
      when("density=roomy", "font_size:13 weight:600"),
    ],
  },
  uses: Map.of_pairs<Text, u16>([
    ("neutral outline cozy", 132), ("neutral bare compact", 88), ("neutral solid cozy", 41),
    ("accent solid cozy", 57), ("accent solid roomy", 24), ("neutral outline roomy", 30),
    ("accent bare cozy", 16), ("destructive outline cozy", 20), ("destructive solid roomy", 13),
  ]),
})

pub const command_button = extend(tool_button, Component {
  name: "CommandButton",
  family: families[3],
  about: "A ToolButton that runs a script, and looks the part.",
  options: Options {
    offered: [
      option("intent", "accent destructive"),
      option("frame", "solid outline"),
      option("density", "compact cozy"),
    ],
  },
  styles: Styles {
    shared: shared("action:$teal-700"),
    rules: [always("typeface:mono radius:2 tracking:2")],
  },
  uses: Map.of_pairs<Text, u16>([("accent solid cozy", 14), ("accent outline compact", 7), ("destructive solid cozy", 3)]),
})
