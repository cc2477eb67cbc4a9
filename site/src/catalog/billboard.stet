import ../rules/cascade { Styles }
import ../rules/component { Component, extend }
import ../rules/notation { always, ban, option, shared, when }
import ../rules/options { Options }
import ./foundation { families, pressable }

pub const cta = extend(pressable, Component {
  name: "Cta",
  family: families[2],
  about: "The big call to action on a landing page.",
  options: Options {
    offered: [
      option("color", "violet pink amber"),
      option("finish", "solid outline poster"),
      option("size", "regular jumbo"),
      option("case", "sentence caps"),
    ],
    bans: [
      ban("color=amber finish=outline", "Amber text can't be read on white."),
      ban("finish=poster case=sentence", "A poster is always in capitals."),
    ],
  },
  styles: Styles {
    rules: [
      always("height:$control-large padding:28 radius:$corner-full font_size:16 weight:700"),
      always("ring_color:$text ring_width:3 ring_offset:3 opacity:40"),
      when("color=violet", "fill:$violet-600 ink:$violet-600 border_color:$violet-600"),
      when("color=pink", "fill:$pink-600 ink:$pink-600 border_color:$pink-600"),
      when("finish=solid", "ink:$white shadow:raised"),
      when("finish=outline", "fill:transparent border_width:2"),
      when("finish=poster", "ink:$white radius:0 border_width:2 border_color:$text shadow:hard"),
      when("color=amber", "fill:$amber-400 ink:$text"),
      when("size=jumbo", "height:56 padding:36 font_size:18"),
      when("case=caps", "letter_case:uppercase tracking:8 font_size:14"),
      when("size=jumbo case=caps", "font_size:16"),
    ],
  },
  uses: Map.of_pairs<Text, u16>([
    ("violet solid regular sentence", 42), ("violet solid jumbo sentence", 18),
    ("violet outline regular sentence", 21), ("pink solid regular caps", 8),
    ("pink solid jumbo sentence", 5), ("amber poster regular caps", 6),
    ("pink poster jumbo caps", 2),
  ]),
})

pub const story_link = extend(pressable, Component {
  name: "StoryLink",
  family: families[2],
  about: "A bookish button for the magazine.",
  options: Options { offered: [option("stock", "ink paper"), option("size", "regular large")] },
  styles: Styles {
    shared: shared("corner:2 focus:$text"),
    rules: [
      always("typeface:serif font_size:16 weight:400 padding:20 ring_width:1 ring_offset:3"),
      when("stock=ink", "fill:$text ink:$cream"),
      when("stock=paper", "fill:$cream border_width:1 border_color:$text"),
      when("size=large", "height:$control-large font_size:19 padding:28"),
    ],
  },
  uses: Map.of_pairs<Text, u16>([("ink regular", 9), ("paper regular", 15), ("paper large", 1)]),
})
