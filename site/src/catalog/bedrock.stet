import ../rules/cascade { Styles }
import ../rules/component { Component, extend }
import ../rules/notation { always, ban, option, shared, when }
import ../rules/options { Options }
import ./foundation { families, pressable }

pub const btn = extend(pressable, Component {
  name: "Btn",
  family: families[4],
  about: "The first button that the company had.",
  status: :retired,
  options: Options {
    offered: [option("kind", "default primary success danger"), option("size", "sm md lg")],
    bans: [ban("kind=danger size=lg", "Its label has never fitted.")],
  },
  styles: Styles {
    shared: shared("action:#337ab7 success:#449d44 danger:#d9534f line:#cccccc text:#333333"),
    rules: [
      always("ink:$white weight:400 radius:4 border_width:1 shadow:soft"),
      always("ring_width:1 ring_offset:1 opacity:65"),
      when("kind=default", "fill:$surface ink:$text border_color:$line"),
      when("kind=primary", "fill:$action border_color:$action"),
      when("kind=success", "fill:$success border_color:$success"),
      when("kind=danger", "fill:$danger border_color:$danger"),
      when("size=sm", "height:30 padding:10 font_size:12"),
      when("size=md", "height:34 padding:12"),
      when("size=lg", "height:46 font_size:18"),
    ],
  },
  uses: Map.of_pairs<Text, u16>([
    ("default md", 158), ("primary md", 121), ("default sm", 64), ("success md", 33),
    ("danger md", 27), ("primary lg", 18), ("danger sm", 9),
  ]),
})

// Its border is the color of its fill, and its padding is a pixel short to make up for that. So its
// styles differ from Atlas's, though nobody could tell by looking.
pub const btn_compat = extend(btn, Component {
  name: "BtnCompat",
  family: families[4],
  about: "Btn dressed as Atlas, for a migration that never finished.",
  status: :retired,
  styles: Styles {
    shared: shared(
      "action:$blue-600 success:$green-700 danger:$red-600 line:$gray-300 text:$gray-900"
    ),
    rules: [
      always("weight:600 radius:$corner shadow:flat"),
      when("size=sm", "height:$control-small padding:11 font_size:13"),
      when("size=md", "height:$control-medium padding:15"),
      when("size=lg", "height:$control-large padding:23 font_size:16"),
      when("kind=default size=sm", "padding:12"),
      when("kind=default size=md", "padding:16"),
      when("kind=default size=lg", "padding:24"),
    ],
  },
  uses: Map.of_pairs<Text, u16>([
    ("primary md", 340), ("default md", 265), ("primary sm", 52), ("default sm", 71),
    ("danger md", 45), ("success md", 30), ("primary lg", 11),
  ]),
})
