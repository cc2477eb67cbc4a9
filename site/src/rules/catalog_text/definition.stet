// Reads one component from its lines, and joins it to its parent.
import ../components/cascade { Assignment, Name, Rule, Setting, Term }
import ../components/component { Component }
import ../components/options { Ban, Choice, Options }
import ../looks/property { Property, Value }
import ../words { shortened }
import ./catalog_lines { ComponentLines, Line, is_name }
import ./excuses { Cause, Excuses }
import ./mistake { Mistake }

const max_uses: u16 = 50_000

pub data Definition { component: Frozen<Component>, line: Int, is_base: Bool, excuses: Excuses }

// `own` is what the component says for itself, and `options` includes what it inherits.
type Reader {
  own: Component,
  excuses: Excuses,
  options: Options = Options {},
  added_options: Int = 0,
  mistakes: List<Mistake> = [],
}

// The components that have been read so far, and the names of the shared values that they mention.
pub data Scope { earlier: Map<Text, Definition> = Map(), names: Set<Text> = Set() }

pub fn read(
  written: ComponentLines,
  edit scope: Scope,
  edit mistakes: List<Mistake>,
) -> Definition {
  own = Component { name: written.heading.words.first() else "", family: written.family, about: "" }
  var reader = Reader { own, excuses: written.excuses }
  (parent, is_base) = reader.read_heading(written.heading, scope.earlier)
  inherited = parent?.options else Options {}

  // The lines can be in any order, but the options are needed first, and the bans before the uses.
  for line in written.lines.filter(it => it.kind == :option) { reader.read_option(line, inherited) }
  reader.options = inherited.extended(reader.own.options)
  for line in written.lines.filter(it => it.kind == :ban) { reader.read_ban(line) }
  reader.options.bans += reader.own.options.bans
  for line in written.lines {
    match line.kind {
      :about => reader.read_about(line)
      :shared => reader.read_shared(line, edit scope.names)
      :style => reader.read_style(line, edit scope.names)
      :uses => reader.read_uses(line)
      :family | :component | :option | :ban => {}
    }
  }

  mistakes += reader.mistakes
  whole = if parent is some(it) { component.extend(it.value, reader.own) } else { reader.own }
  defined = Definition {
    component: Frozen.of(whole),
    line: written.heading.number,
    is_base,
    excuses: reader.excuses,
  }

  if not scope.earlier.has(defined.component.name) {
    scope.earlier[defined.component.name] = defined
  }

  defined
}

// Gives the parent, and whether this is a base.
fn Reader.read_heading(
  edit self,
  line: Line,
  earlier: Map<Text, Definition>,
) -> (Frozen<Component>?, Bool) {
  name = line.words.first() else {
    @mistakes.push(line.unfinished())
    return (none, false)
  }

  if not is_name(name) {
    @mistakes.push(line.misnamed(name))
  } else if earlier.has(name) {
    @mistakes.push(line.mistake(name, "is already a component."))
  }

  var parent: Frozen<Component>? = none, rest = line.words[1..]
  if rest is ["extends", parent_name, ..] {
    if earlier.get(parent_name) is some(found) {
      parent = found.component
      @excuses.inherit(found.excuses)
    } else {
      problem = "can't be the parent, since no such component is above."
      @list_cause(:unknown_parent, line.mistake(parent_name, problem))
    }

    rest = rest[2..]
  }

  match rest {
    [] | ["base"] => {}
    ["retired"] => @own.status = :retired
    ["retired" | "base", extra, ..] => @list_cause(:stray_word_in_heading, line.unreadable(extra))
    else => @list_cause(:stray_word_in_heading, line.unreadable(rest[0]))
  }

  (parent, rest.has("base"))
}

// Lists a mistake that will excuse others.
fn Reader.list_cause(edit self, cause: Cause, mistake: Mistake) {
  @mistakes.push(mistake)
  @excuses.add(cause)
}

fn Reader.read_about(edit self, line: Line) {
  if line.rest.is_empty() { @mistakes.push(line.unfinished()) }
  @own.about.add(if @own.about.is_empty() { line.rest } else { " {line.rest}" })
}

fn Reader.read_option(edit self, line: Line, inherited: Options) {
  if line.words.size < 2 { return @list_cause(:unread_option, line.unfinished()) }
  if line.words.first_where(word => not is_name(word)) is some(word) {
    return @list_cause(:unread_option, line.misnamed(word))
  }

  name = line.words[0]
  if @own.options.offered.any(option => option.name == name) {
    problem = "is already an option of {shortened(@own.name)}."
    return @list_cause(:unread_option, line.mistake(name, problem))
  }

  var values = Set<Text>()
  for value in line.words[1..] {
    if not values.add(value) {
      @mistakes.push(line.mistake(value, "is already a value of {shortened(name)}."))
    }
  }

  place = inherited.offered.find_where(option => option.name == name) else {
    @added_options += 1
    inherited.offered.size + @added_options - 1
  }

  @own.options.offered.push(options.option_at(place, name, values.into_list()))
}

// It's none unless each word chooses one of the component's values, for a different option.
fn Reader.read_choices(edit self, line: Line, words: [Text]) -> List<Choice>? {
  var choices = List<Choice>(), named = Set<Text>()
  for word in words {
    (name, value) = @read_pair(line, word, '=') else continue
    if not is_name(value) {
      @mistakes.push(line.misnamed(word))
    } else if not named.add(name) {
      @mistakes.push(line.mistake(word, "names an option that this line has named already."))
    } else {
      option = @options.offered.first_where(it => it.name == name)
      if option?.choices.first_where(it => it.value == value) is some(choice) {
        choices.push(choice)
      } else if not @excuses.cover(:unknown_choice) {
        what = if option is none { "an option" } else { "a value" }
        @mistakes.push(line.mistake(word, "names {what} that {shortened(@own.name)} doesn't have."))
      }
    }
  }

  if choices.size == words.size { choices } else { none }
}

// Divides a word such as "size=small" or "height:32".
fn Reader.read_pair(edit self, line: Line, word: Str, separator: Ascii) -> (Text, Text)? {
  match word.cut(separator) {
    (name, some(rest)) if is_name(name) => return (name, rest)
    (_, some(_)) => @mistakes.push(line.misnamed(word))
    (_, none) => @mistakes.push(line.unreadable(word))
  }

  none
}

fn Reader.read_ban(edit self, line: Line) {
  count = line.words.find("because") else line.words.size
  if count == 0 or count + 1 >= line.words.size {
    stray = line.words[..count].first_where(word => not word.has('='))
    return @mistakes.push(
      if stray is some(word) { line.unreadable(word) } else { line.unfinished() }
    )
  }

  choices = @read_choices(line, line.words[..count]) else return
  @own.options.bans.push(Frozen.of(Ban { choices, reason: line.after(count + 1) }))
}

fn Reader.read_shared(edit self, line: Line, edit names: Set<Text>) {
  if line.words.is_empty() { @mistakes.push(line.unfinished()) }
  for word in line.words {
    (name, setting) = @read_setting(line, word, edit names) else {
      @excuses.add(:unread_shared_value)
      continue
    }

    shared = numbered(name, edit names)
    if @own.styles.meaning(shared) is not none {
      @mistakes.push(line.mistake(name, "is already a shared value of {shortened(@own.name)}."))
    } else {
      @own.styles.share(shared, setting)
    }
  }
}

fn Reader.read_style(edit self, line: Line, edit names: Set<Text>) {
  count = line.words.find_where(word => not word.has('=')) else line.words.size
  if count == line.words.size { @mistakes.push(line.unfinished()) }
  when = @read_choices(line, line.words[..count])
  var assignments = List<Assignment>()
  for word in line.words[count..] {
    (name, setting) = @read_setting(line, word, edit names) else continue
    if Property.from_name(name) is some(property) {
      assignments.push(Assignment { property, setting })
    } else {
      @mistakes.push(line.mistake(name, "isn't a property."))
    }
  }

  if when is some(choices) {
    @own.styles.rules.push(Frozen.of(Rule { owner: @own.name, when: choices, assignments }))
  }
}

fn Reader.read_setting(
  edit self,
  line: Line,
  word: Str,
  edit names: Set<Text>,
) -> (Text, Setting)? {
  (name, text) = try @read_pair(line, word, ':')
  if term_of(text, edit names) is some(term) {
    return (name, Setting { term, line: line.number, word })
  }

  problem = "can't be read. A setting is a color, a whole number, a keyword, $NAME or shade."
  @mistakes.push(line.mistake(word, problem))
  none
}

fn term_of(text: Str, edit names: Set<Text>) -> Term? {
  if text == "shade" { return :hover_shade }
  if text.strip_prefix("$") is some(name) and is_name(name) {
    return :shared(numbered(name, edit names))
  }

  if Value.read(text) is some(value) { return :exactly(value) }
  if is_digits(text.trim_prefix("-")) { :out_of_range } else { none }
}

fn numbered(text: Str, edit names: Set<Text>) -> Name {
  place = names.position(text) else names.size
  names.add(text)
  Name { place, text }
}

fn is_digits(text: Str) -> Bool { not text.is_empty() and text.bytes.all(it => it.is_digit()) }

fn Reader.read_uses(edit self, line: Line) {
  written = line.words.first() else return @mistakes.push(line.unfinished())
  count = count_of(written)
    else return @mistakes.push(line.mistake(written, "isn't a count from 0 to 50,000."))

  choices = @read_choices(line, line.words[1..]) else return
  if @excuses.cover(:unfitting_uses) { return }
  combination = choices.sorted_by(choice => choice.place)
  for place, option in @options.offered {
    if combination.get(place)?.place != place {
      return @mistakes.push(line.mistake(option.name, "is left out, and uses names every option."))
    }
  }

  word = if choices.is_empty() { "uses" } else { line.after(1) }
  if @options.objection(combination) is not none {
    @mistakes.push(line.mistake(word, "is banned in {shortened(@own.name)}, so it has no uses."))
  } else if @own.uses.put(component.values_of(combination), count) is not none {
    @mistakes.push(line.mistake(word, "has been counted already in {shortened(@own.name)}."))
  }
}

fn count_of(text: Str) -> u16? {
  count = try u16.of(try text.parse_digits(10))
  if count <= max_uses { count } else { none }
}
