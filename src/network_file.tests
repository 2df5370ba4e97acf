const sample = """
  # Lines can come in any order.
  switch S1 on C1 at North closed
  switch S2 between Yard and Hall#2 open locked  # Only a word that starts with # is a comment.
  cable C1 from North to Yard rating 500

  source North capacity 900
  bus Yard
  building Hall#2 load 40 priority 2
  """

test "every form of line is read" {
  network = parse(sample)
  expect network.parts == [
    Part { name: "North", kind: :source(900) },
    Part { name: "Yard", kind: :bus },
    Part { name: "Hall#2", kind: :building(40, 2) },
    Part { name: "C1", kind: :cable(500) },
  ]
  expect network.links == [
    Link { a: 3, b: 0, switch: Switch { name: "S1", starts_closed: true } },
    Link { a: 3, b: 1 },
    Link { a: 1, b: 2, switch: Switch { name: "S2", starts_closed: false, is_locked: true } },
  ]
}

test "a file from Windows reads the same" {
  expect parse("\u{feff}" + sample.replace("\n", "\r\n")).links == parse(sample).links
}

// What's wrong with a line, when it's added to the sample.
fn mistake_in(line: Str) -> Text {
  _ = parse("{sample}\n{line}") catch mistake {
    expect mistake.line == 9
    return mistake.message
  }

  "nothing"
}

test mistake_in {
  "pylon P"                                => "expected source, bus, building, cable, switch or repair, but found pylon"
  "bus"                                    => "expected `bus NAME`"
  "bus Main Yard"                          => "expected `bus NAME`"
  "bus S1"                                 => "the name S1 is already used on line 2"
  "bus A\u{1b}"                            => "there's a control character"
  "source South 5"                         => "expected `source NAME capacity KW`"
  "source South capacity 4294967295"       => "nothing"
  "source South capacity 4294967296"       => "4294967296 isn't a whole number of kW from 0 to 4294967295"
  "building B load -1 priority 1"          => "-1 isn't a whole number of kW from 0 to 4294967295"
  "building B load 1.5 priority 1"         => "1.5 isn't a whole number of kW from 0 to 4294967295"
  "building B load 1 priority 0"           => "0 isn't a priority, which is a whole number from 1 up"
  "cable C2 from North to Yard"            => "expected `cable NAME from PLACE to PLACE rating KW`"
  "cable C2 from Yard to Yard rating 5"    => "both ends are at Yard"
  "cable C2 from Yard to C1 rating 5"      => "there's no source, bus or building named C1"
  "switch S3 on Yard at North open"        => "there's no cable named Yard"
  "switch S3 on C1 at Hall#2 open"         => "C1 doesn't end at Hall#2"
  "switch S3 on C1 at North open"          => "S1 is already on C1 at North"
  "switch S3 on C1 at Yard"                => "a switch's position is open, closed, open locked or closed locked"
  "switch S3 between Yard and Moon closed" => "there's no source, bus or building named Moon"
  "repair"                                 => "expected `repair CABLE`"
  "repair C1 today"                        => "expected `repair CABLE`"
  "repair C2"                              => "there's no cable named C2"
  "repair Yard"                            => "there's no cable named Yard"
}

fn is_marked(line: Str) -> Bool { parse(line).parts[0].is_sensitive }

test is_marked {
  "building Lab load 3 priority 2"                    => false
  "building Lab load 3 priority 2 sensitive"          => true
  "building Lab load 3 priority 2 sensitive # lasers" => true
  "building Lab load 3 priority 2 # sensitive"        => false
  "building sensitive load 3 priority 2"              => false
}

test "a building's line has no other ending" {
  ending = each("Sensitive", "locked", "sensitive locked", "not sensitive", "sensitive sensitive")
  expect mistake_in("building Lab load 3 priority 2 {ending}")
    == "expected `building NAME load KW priority N`, which may end with `sensitive`"
}

test "only a building can be sensitive" {
  line = each(
    "source South capacity 5",
    "bus Shed",
    "cable C2 from North to Yard rating 5",
    "switch S3 on C1 at Yard open",
    "repair C1",
  )
  expect mistake_in(line) == "nothing" and mistake_in("{line} sensitive") != "nothing"
}

// Whether a switch with this ending is closed, is locked and is normally closed.
fn switch_ending(ending: Str) -> (Bool, Bool, Bool) {
  link = parse("bus A\nbus normally\nswitch S between A and normally {ending}").links[0]
  (link.starts_closed(), not link.is_operable(), link.is_normally_closed())
}

test switch_ending {
  "open"                                   => (false, false, false)
  "closed locked"                          => (true, true, true)
  "open normally open"                     => (false, false, false)
  "open normally closed"                   => (false, false, true)
  "closed normally closed # normally open" => (true, false, true)
  "closed locked normally open"            => (true, true, false)
}

test "a normal position comes last, and once" {
  ending = each("", "shut", "open locked", "open normally open")
  expect mistake_in("switch S3 on C1 at Yard open normally {ending}")
    == "expected `normally open` or `normally closed` to end the line"
  expect mistake_in("switch S3 on C1 at Yard normally open").starts_with("a switch's position is")
}

test "a cable is marked as under repair, even before its own line, but only once" {
  expect parse("repair C1\n{sample}").parts.map(part => part.is_under_repair)
    == [false, false, false, true]
  expect parse("repair C1\n{sample}\nrepair C1") fails Mistake {
    line: 10,
    message: "C1 is already under repair on line 1",
  }
}

test "a switch after a comment that ends with a lone CR isn't silently left out" {
  expect mistake_in("# The new tie\rswitch S3 between North and Yard closed")
    == "there's a line break that isn't LF or CR LF"
}

test "whatever an editor might end a line with, the next line is either read or refused" {
  before = each("", "bus Shed", "bus Shed # a comment", "#", "# a comment ")
  line_break = each("\n", "\r\n", "\r", "\u{b}", "\u{c}", "\u{85}", "\u{2028}", "\u{2029}")
  network = parse("{before}{line_break}bus Yard") catch mistake {
    expect mistake.line == 1 and not line_break.ends_with("\n")
    return
  }

  expect network.parts.any(part => part.name == "Yard")
}

// The text once its switch has been moved, and its cable's repair has begun or ended.
fn toggled(text: Str) -> Text {
  network = parse(text)
  parts = network.parts.map(part => Part {
    ..part,
    is_under_repair: part.is_cable() and not part.is_under_repair,
  })

  links = network.links.map(link => if link.is_operable() {
    link.set_to(not link.starts_closed())
  } else {
    link
  })

  updated(text, Network(parts, links))
}

const places = "bus open\nbus B\ncable C from open to B rating 1\n"

test "a moved switch only says normally if it's now off normal, and keeps its layout" {
  (before, after) = each(
    ("closed", "open normally closed"),
    ("open", "closed normally open"),
    ("open  normally   closed", "closed"),
    ("open normally open", "closed normally open"),
    ("open  locked normally open", "open  locked normally open"),
  )
  comment = each("", "  ", "\t# was closed, café")
  start = "{places} switch S#1  on C at open\t"
  expect toggled("{start}{before}{comment}\n\n# The end\n")
    == "repair C\n{start}{after}{comment}\n\n# The end\n"
}

test "a building keeps its mark" {
  marked = places + "building Lab load 3 priority 2  sensitive  # lasers\n"
  expect toggled(marked) == "repair C\n" + marked
}

test "a repair line is added as the first line, and the others stay where they are" {
  text = "# A heading\n{places}cable D from open to B rating 1\nrepair D\n# No line ending"
  network = parse(text)
  parts = network.parts.map(part => Part { ..part, is_under_repair: part.is_cable() })
  expect updated(text, Network(parts, network.links)) == "repair C\n{text}"
}

test "ending a repair gives back the file that it began with" {
  body = each("", "\n", "# A heading\n") + places + each("", "\n", "# No line ending")
  text = each("", "\u{feff}") + body.replace("\n", each("\n", "\r\n"))
  expect toggled(toggled(text)) == text
}

test "a repair line is removed with its comment, wherever it is" {
  line = each("repair C", "  repair  C  # Crew 4")
  expect toggled(each("{line}\n{places}", "{places}{line}\n", "{places}{line}")) == places
}

test "a file from Windows stays that way" {
  windows = places.replace("\n", "\r\n")
  expect toggled("\u{feff}repair C\r\n{windows}") == "\u{feff}{windows}"
  expect toggled("\u{feff}switch S on C at B open\r\n{windows}")
    == "\u{feff}repair C\r\nswitch S on C at B closed normally open\r\n{windows}"
}
