// Drawn catalogs are written as text and read, and compared with a model that never parses or
// merges. It asks a component, then its parent, and so on, and stops at the first answer.
import random
import ./catalog

type Pairs = List<(Text, Text)>

data Drawn {
  parent: Int?,
  status: Text,
  options: List<(Text, List<Text>)>,
  bans: List<Pairs> = [],
  shared: Pairs = [],
  styles: List<(Pairs, Text, Text)> = [],
  uses: List<(Pairs, Int)> = [],
}

// There are few of each, so that they often collide. Two options can have the same value.
const option_names: List<Text> = ["size", "tone", "icon"]
const values: List<Text> = ["a", "b", "A"]
const colors: List<Text> = ["#ff0000", "#0000ff", "$brand", "$action"]
const numbers: List<Text> = ["20", "64", "$tall"]
const anything = colors + numbers + ["shade", "65", "1000", "$gone"]

fn one_of(edit rng: random.Rng, words: [Text]) -> Text { words[rng.below(words.size)] }

fn some_of(edit rng: random.Rng, words: [Text], least: Int = 0) -> List<Text> {
  var shuffled: List<Text> = copy words
  rng.shuffle(edit shuffled)
  shuffled[..least + rng.below(words.size + 1 - least)]
}

// Now and then it strays from what fits, which may or may not be a mistake.
fn mostly(edit rng: random.Rng, fitting: [Text], others: [Text]) -> Text {
  one_of(edit rng, if rng.below(15) == 0 { others } else { fitting })
}

fn chosen(edit rng: random.Rng, options: [(Text, List<Text>)], names: [Text]) -> Pairs {
  var choices = Pairs()
  for name in names {
    own = options.first_where(it => it.0 == name)?.1 else values
    choices.push((name, mostly(edit rng, own, values)))
  }

  choices
}

fn draw(edit rng: random.Rng) -> List<Drawn> {
  var all = List<Drawn>()
  for at in 0..1 + rng.below(4) {
    all.push(Drawn {
      parent: if at == 0 or rng.below(5) == 0 { none } else { rng.below(at) },
      status: one_of(edit rng, ["", "", "retired", "base"]),
      options: some_of(edit rng, option_names).map(it => (it, some_of(edit rng, values, least: 1))),
    })

    options = options_of(all, at)
    names = options.map(it => it.0)
    edit drawn = all[at]
    if names.size > 1 and rng.below(2) == 0 {
      drawn.bans.push(chosen(edit rng, options, some_of(edit rng, names, least: 1)))
    }

    shared: List<Text> = ["brand", "action", "tall"]
    for name in some_of(edit rng, shared, least: if drawn.parent is none { 2 } else { 0 }) {
      fitting = (if name == "tall" { numbers } else { colors }).filter(it => it != "${name}")
      drawn.shared.push((name, mostly(edit rng, fitting, anything)))
    }

    for _ in 0..rng.below(4) {
      property = one_of(edit rng, ["fill", "height", "hover_fill"])
      fitting = match property {
        "height" => numbers
        "fill" => colors
        else => colors + ["shade", "shade"]
      }

      when = chosen(edit rng, options, some_of(edit rng, names))
      drawn.styles.push((when, property, mostly(edit rng, fitting, anything)))
    }

    for _ in 0..rng.below(5) / 2 {
      named = some_of(edit rng, names, least: if rng.below(15) == 0 { 0 } else { names.size })
      drawn.uses.push((chosen(edit rng, options, named), rng.below(50_001)))
    }
  }

  all
}

fn spelled(choices: Pairs) -> Text { choices.map(it => "{it.0}={it.1}").join(" ") }

// Each kind of line keeps its order, and the kinds are dealt together at random.
fn written(edit rng: random.Rng, all: [Drawn]) -> Text {
  var text = "family Kit\n"
  for at, drawn in all {
    if rng.below(3) == 0 { text.add("family Kit{at}\n\n// component Commented\n") }
    text.add("component C{at} {drawn.parent.map(it => "extends C{it}") else ""} {drawn.status}\n")
    var piles: List<List<Text>> = [
      drawn.options.map(it => "option {it.0} {it.1.join(" ")}"),
      drawn.bans.map(it => "ban {spelled(it)} because No."),
      drawn.shared.map(it => "shared {it.0}:{it.1}"),
      drawn.styles.map(it => "style {spelled(it.0)} {it.1}:{it.2}"),
      drawn.uses.map(it => "uses {it.1} {spelled(it.0)}"),
    ]
    while piles.any(pile => not pile.is_empty()) {
      edit pile = piles[rng.below(5)]
      if not pile.is_empty() { text.add("{" ".repeat(rng.below(3))}{pile.remove(0)}\n") }
    }
  }

  text
}

// A component and its ancestors, from the youngest.
fn lineage(all: [Drawn], at: Int) -> List<Drawn> {
  if all[at].parent is some(parent) { [all[at]] + lineage(all, parent) } else { [all[at]] }
}

fn options_of(all: [Drawn], at: Int) -> List<(Text, List<Text>)> {
  var found = Map<Text, List<Text>>()
  for drawn in lineage(all, at).reversed() {
    for (name, own) in drawn.options { found[name] = own }
  }

  found.into_list()
}

fn combinations(options: [(Text, List<Text>)]) -> List<Pairs> {
  (name, own) = options.first() else return [[]]
  own.flat_map(value => combinations(options[1..]).map(rest => [(name, value)] + rest))
}

fn is_banned(line: [Drawn], made: Pairs) -> Bool {
  line.any(drawn => drawn.bans.any(ban => ban.all(it => made.has(it))))
}

// It's none if the setting is missing, circular or unsuitable.
fn value_of(line: [Drawn], made: Pairs, property: Str) -> Text? {
  style = line
    .flat_map(drawn => drawn.styles.reversed())
    .first_where(it => it.1 == property and it.0.all(choice => made.has(choice)))
  var setting = style?.2 else return if property == "height" { "32" } else { "transparent" }
  for _ in 0..3 {
    setting = line.flat_map(it => it.shared).first_where(it => "${it.0}" == setting)?.1 else setting
  }

  match (property, setting[..]) {
    ("height", "20" | "64") | ("fill" | "hover_fill", "#ff0000" | "#0000ff") => setting
    ("hover_fill", "shade") => match try value_of(line, made, "fill") {
      "#ff0000" => "#db0000"
      "#0000ff" => "#0000db"
      else => "#0000000f"
    }
    else => none
  }
}

// A line for each variant, or none if the catalog has to be refused.
fn modeled(all: [Drawn]) -> List<Text>? {
  var offered = List<Text>()
  for at, drawn in all {
    (line, options) = (lineage(all, at), options_of(all, at))
    named = drawn.bans + drawn.styles.map(it => it.0) + drawn.uses.map(it => it.0)
    for (name, value) in named.flat_map(it => it) {
      if not options.any(it => it.0 == name and it.1.has(value)) { return none }
    }

    for (made, _) in drawn.uses {
      if made.size < options.size or is_banned(line, made) { return none }
      if drawn.uses.count(it => it.0.sorted() == made.sorted()) > 1 { return none }
    }

    if drawn.status == "base" { continue }
    permitted = combinations(options).filter(made => not is_banned(line, made))
    if permitted.is_empty() { return none }
    for made in permitted {
      uses = drawn.uses.first_where(it => it.0.sorted() == made.sorted())?.1 else 0
      (fill, height) = (try value_of(line, made, "fill"), try value_of(line, made, "height"))
      look = "{fill} {height} {try value_of(line, made, "hover_fill")}"
      offered.push("C{at} {spelled(made)} {drawn.status == "retired"} {uses} {look}")
    }
  }

  if offered.is_empty() { none } else { offered }
}

fn offered_by(text: Str) -> List<Text>? {
  read = catalog.read(text) catch _ { return none }
  read.variants.map(it => {
    made = spelled(it.combination.map(choice => (choice.option, choice.value)))
    (fill, hover_fill) = (it.look.get(:fill).short(), it.look.get(:hover_fill).short())
    "{it.component.name} {made} {it.is_retired()} {it.uses} {fill} {it.look.height} {hover_fill}"
  })
}

test "a drawn catalog is refused, or offers just what the model does" (seed: u32) {
  var rng = random.new(seed)
  drawn = draw(edit rng)
  text = written(edit rng, drawn)
  expect (text, offered_by(text)) == (text, modeled(drawn))
}

test "many of the drawn catalogs are accepted, and many are refused" {
  var rng = random.new(1)
  accepted = List.filled_by(400, _ => modeled(draw(edit rng))).count(it => it is not none)
  expect 100 <= accepted <= 300
}

// Out of place, each of these is likely to be a mistake.
const strays: List<Text> = [
  "", "\n", "\r", "\u{0}", "é", "=", ":", "$", "//", "family", "component", "extends", "base",
  "because", "uses", "size=a", "brand:$brand", "99999999999999999999", "-", "rgb(", "C0",
]

test "a damaged catalog is used whole, or has mistakes on its own lines" (seed: u32) {
  var rng = random.new(seed)
  var words = written(edit rng, draw(edit rng)).split(' ').list().map(it => Text(it))
  for _ in 0..=rng.below(3) {
    edit word = words[rng.below(words.size)]
    word = (if rng.below(2) == 0 { word } else { "" }) + one_of(edit rng, strays)
  }

  text = words.join(" ")
  read = catalog.read(text) catch refusal {
    lines = text.replace("\r\n", "\n").replace("\r", "\n").lines()
    expect not refusal.mistakes.is_empty()
    expect refusal.mistakes.all(it => it.line is none or 1 <= (it.line else 0) <= lines.size)
    return
  }

  expect read.text == text and Set.of(read.variants.map(it => it.id)).size == read.variants.size
}
