import ../rules/cascade { Styles }
import ../rules/component { Component, extend }
import ../rules/notation { always, ban, option, shared, when }
import ../rules/options { Options }
import ./atlas
import ./foundation { families, pressable }

pub const pay_button = extend(atlas.button, Component {
  name: "PayButton",
  family: families[1],
  about: "Atlas's Button, with the action color changed to green.",
  options: Options {
    offered: [
      option("variant", "primary secondary"),
      option("size", "medium large"),
      option("shape", "rounded"),
      option("lift", "flat raised"),
    ],
    bans: [ban("variant=secondary lift=raised", "Only the button that takes money is raised.")],
  },
  styles: Styles {
    shared: shared("action:$green-700"),
    rules: [always("opacity:60 grayscale:100"), when("lift=raised", "shadow:raised radius:10")],
  },
  uses: Map.of_pairs<Text, u16>([
    ("primary large rounded raised", 31), ("primary large rounded flat", 14),
    ("primary medium rounded flat", 26), ("secondary medium rounded flat", 19),
  ]),
})

pub const quick_buy = extend(pay_button, Component {
  name: "QuickBuy",
  family: families[1],
  about: "An amber PayButton, left over from an experiment that ended.",
  status: :retired,
  options: Options { offered: [option("variant", "primary"), option("lift", "flat")] },
  styles: Styles { shared: shared("action:$amber-400 on-action:$gray-900 corner:$corner-full") },
  uses: Map.of_pairs<Text, u16>([("primary medium rounded flat", 23), ("primary large rounded flat", 5)]),
})

pub const wallet_button = extend(pressable, Component {
  name: "WalletButton",
  family: families[1],
  about: "Black or white, as the wallet providers insist.",
  options: Options { offered: [option("scheme", "dark light"), option("shape", "rounded pill")] },
  styles: Styles {
    shared: shared("focus:$text"),
    rules: [
      always("height:44 padding:24 font_size:15 weight:500 opacity:30"),
      when("scheme=dark", "fill:$text ink:$white"),
      when("scheme=light", "fill:$surface border_width:1 border_color:$text"),
      when("shape=pill", "radius:22"),
    ],
  },
  uses: Map.of_pairs<Text, u16>([("dark rounded", 12), ("dark pill", 6), ("light rounded", 3)]),
})
