// Reads a network from its text form, which README.md describes, and brings that text up to date.
import ./network { Kilowatts, Link, LinkId, Network, Part, PartId, Priority, Switch }

const byte_order_mark = "\u{feff}"

pub data Mistake { line: Int, message: Text }

// A line of the file that says something. It has at least one word.
data Line { number: Int, words: List<Text> }

table Keyword | form: Str {
  source      | "`source NAME capacity KW`"
  bus         | "`bus NAME`"
  building    | "`building NAME load KW priority N`, which may end with `sensitive`"
  cable       | "`cable NAME from PLACE to PLACE rating KW`"
  switch      | "`switch NAME on CABLE at PLACE POSITION` or `switch NAME between PLACE and PLACE POSITION`"
  repair      | "`repair CABLE`"
}

// The network that has been read so far.
type Draft {
  parts: List<Part> = [],
  links: List<Link> = [],
  line_by_name: Map<Text, Int> = Map(),
  part_by_name: Map<Text, PartId> = Map(),
  cable_ends: Map<(PartId, PartId), LinkId> = Map(),  // by cable and place
  repair_lines: Map<PartId, Int> = Map(),
}

pub fn parse(text: Str) -> Network {
  lines = lines_of(text)

  // Places come first, then cables and then the rest, so that the file can be in any order.
  var draft = Draft {}
  for line in lines {
    if line.keyword() is not :repair { draft.declare_name(line) }
    if line.keyword() is :source | :bus | :building { draft.add_part(line.place()) }
  }

  for line in lines {
    if line.keyword() is :cable { draft.add_cable(line) }
  }

  for line in lines {
    if line.keyword() is :switch { draft.add_switch(line) }
    if line.keyword() is :repair { draft.add_repair(line) }
  }

  Network(take draft.parts, take draft.links)
}

fn lines_of(text: Str) -> List<Line> {
  var lines = List<Line>()
  for index, content in text.trim_prefix(byte_order_mark).lines() {
    var line = Line { number: index + 1, words: [] }
    if content.trim().char_list().any(is_line_break) {
      fail line.mistake("there's a line break that isn't LF or CR LF")
    }

    for word in content.words() {
      if word.starts_with("#") { break }
      for char in word.chars {
        if char.is_unsafe_to_print() { fail line.mistake("there's a control character") }
      }

      line.words.push(word)
    }

    if not line.words.is_empty() { lines.push(line) }
  }

  lines
}

// An editor may start a new line at any of these, so a comment mustn't run on past one.
fn is_line_break(char: Char) -> Bool { char is '\n'..='\r' | '\u{85}' | '\u{2028}' | '\u{2029}' }

fn Line.mistake(self, message: Str) -> Mistake { Mistake { line: @number, message } }

fn Line.wrong_form(self) -> Mistake { @mistake("expected {@keyword().form}") }

fn Line.keyword(self) -> Keyword {
  Keyword.from_name(@words[0]) else fail @mistake(
    "expected source, bus, building, cable, switch or repair, but found {@words[0]}"
  )
}

fn Line.kilowatts(self, word: Str) -> Kilowatts {
  if word.parse_digits(10) is some(number) and Kilowatts.of(number) is some(amount) {
    return amount
  }

  fail @mistake("{word} isn't a whole number of kW from 0 to {u32.max_value()}")
}

fn Line.priority(self, word: Str) -> Priority {
  if word.to_int() is some(number) and Priority.of(number) is some(priority) { return priority }
  fail @mistake("{word} isn't a priority, which is a whole number from 1 up")
}

fn Line.place(self) -> Part {
  match @words {
    ["source", name, "capacity", capacity] => Part { name, kind: :source(@kilowatts(capacity)) }
    ["bus", name] => Part { name, kind: :bus }
    ["building", name, "load", load, "priority", rank] => {
      Part { name, kind: :building(@kilowatts(load), @priority(rank)) }
    }
    ["building", name, "load", load, "priority", rank, "sensitive"] => {
      Part { name, kind: :building(@kilowatts(load), @priority(rank)), is_sensitive: true }
    }
    else => fail @wrong_form()
  }
}

// In both forms of a switch, the position follows this many words.
const words_before_position = 6

fn Line.switch(self) -> Switch {
  ending = @words[words_before_position..]
  normally = ending.find("normally") else ending.size
  (starts_closed, is_locked) = match ending[..normally] {
    ["open"] => (false, false)
    ["closed"] => (true, false)
    ["open", "locked"] => (false, true)
    ["closed", "locked"] => (true, true)
    else => fail @mistake("a switch's position is open, closed, open locked or closed locked")
  }

  starts_off_normal = match ending[normally..] {
    [] => false
    [_, "open"] => starts_closed
    [_, "closed"] => not starts_closed
    else => fail @mistake("expected `normally open` or `normally closed` to end the line")
  }

  Switch { name: @words[1], starts_closed, is_locked, starts_off_normal }
}

fn Draft.declare_name(edit self, line: Line) {
  name = line.words.get(1) else fail line.wrong_form()
  if name is "(none)" | "(dark)" | "(dead)" {
    fail line.mistake("{name} can't be a name, since the output uses it")
  }

  if @line_by_name.get(name) is some(earlier) {
    fail line.mistake("the name {name} is already used on line {earlier}")
  }

  @line_by_name[name] = line.number
}

fn Draft.add_part(edit self, take part: Part) {
  @part_by_name[part.name] = @parts.size
  @parts.push(part)
}

fn Draft.place(self, line: Line, name: Str) -> PartId {
  if @part_by_name.get(name) is some(id) and not @parts[id].is_cable() { return id }
  fail line.mistake("there's no source, bus or building named {name}")
}

fn Draft.cable(self, line: Line, name: Str) -> PartId {
  if @part_by_name.get(name) is some(id) and @parts[id].is_cable() { return id }
  fail line.mistake("there's no cable named {name}")
}

fn Draft.two_places(self, line: Line, first: Str, second: Str) -> [PartId; 2] {
  if first == second { fail line.mistake("both ends are at {first}") }
  [@place(line, first), @place(line, second)]
}

fn Draft.add_cable(edit self, line: Line) {
  [_, name, "from", from, "to", to, "rating", rating] = line.words else fail line.wrong_form()
  cable = @parts.size
  for place in @two_places(line, from, to) {
    @cable_ends[(cable, place)] = @links.size
    @links.push(Link { a: cable, b: place })
  }

  @add_part(Part { name, kind: :cable(line.kilowatts(rating)) })
}

fn Draft.add_switch(edit self, line: Line) {
  match line.words {
    [_, _, "on", cable, "at", place, ..] => {
      end = @cable_ends.get((@cable(line, cable), @place(line, place)))
        else fail line.mistake("{cable} doesn't end at {place}")
      if @links[end].switch is some(other) {
        fail line.mistake("{other.name} is already on {cable} at {place}")
      }

      @links[end].switch = line.switch()
    }
    [_, _, "between", first, "and", second, ..] => {
      [a, b] = @two_places(line, first, second)
      @links.push(Link { a, b, switch: line.switch() })
    }
    else => fail line.wrong_form()
  }
}

fn Draft.add_repair(edit self, line: Line) {
  [_, name] = line.words else fail line.wrong_form()
  cable = @cable(line, name)
  if @repair_lines.get(cable) is some(earlier) {
    fail line.mistake("{name} is already under repair on line {earlier}")
  }

  @repair_lines[cable] = line.number
  @parts[cable].is_under_repair = true
}

// Edits the text as little as it can, so that it reads as `changed`. That has to be the text's own
// network, except for which cables are under repair, and the positions of unlocked switches.
pub fn updated(text: Str, changed: Network) -> Text {
  edited = edit_lines(text, changed) catch _ { panic("the text has been read before") }
  read_back = parse(edited) catch _ { panic("the edited text can be read") }
  if read_back.parts != changed.parts or read_back.links != changed.links {
    panic("the edited text reads back as the changed network")
  }

  edited
}

fn edit_lines(text: Str, changed: Network) -> Text {
  switches = Map.of(changed.links.filter_map(link => link.switch), switch => (switch.name, switch))
  var unlisted = Set.of(changed.parts.filter(part => part.is_under_repair).map(part => part.name))

  // Splitting at LF alone keeps each CR, so that every line ends as it did.
  body = text.trim_prefix(byte_order_mark)
  var contents = body.split('\n').map(content => "{content}\n")
  contents[contents.size - 1] = body.cut_last('\n').1 else body
  for line in lines_of(text) {
    edit content = contents[line.number - 1]
    name = line.words[1]
    if line.keyword() is :repair {
      if unlisted.has(name) { _ = unlisted.swap_remove(name) } else { content.clear() }
    } else if switches.get(name) is some(switch) and switch != line.switch() {
      content = line.with_position(content, switch)
    }
  }

  // A new repair goes first, so that a copy which is cut short can't have the cable without it.
  line_ending = if body.contains("\r\n") { "\r\n" } else { "\n" }
  edited = unlisted.map(name => "repair {name}{line_ending}").join("") + contents.join("")
  if text.starts_with(byte_order_mark) { byte_order_mark + edited } else { edited }
}

// Replaces the words of a switch's position, and keeps all that's before and after them.
fn Line.with_position(self, content: Str, switch: Switch) -> Text {
  var start = 0, end = 0
  for index, word in @words {
    at = end + (content[end..].find_bytes(word) else panic("the line has its own words"))
    if index == words_before_position { start = at }
    end = at + word.size
  }

  (position, other) = if switch.starts_closed { ("closed", "open") } else { ("open", "closed") }
  normally = if switch.starts_off_normal { " normally {other}" } else { "" }
  "{content[..start]}{position}{normally}{content[end..]}"
}
