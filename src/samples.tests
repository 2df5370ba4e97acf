// Networks for the tests of every module.
import ./network { Network, PartId }
import ./network_file

const campus_bytes: [u8] = embed "../examples/campus.txt"

pub fn campus_text() -> Text { campus_bytes.utf8() else panic("the example is text") }

pub fn campus() -> Network { network_file.parse(campus_text()) }

const example_order_bytes: [u8] = embed "../examples/campus-C2.txt"
const second_order_bytes: [u8] = embed "../examples/campus-C2-C5.txt"
const restoring_order_bytes: [u8] = embed "../examples/campus-C2-restore.txt"

// The example's order for C2, and two that can follow it: taking C5 out too, and restoring C2.
pub fn example_order() -> Text { example_order_bytes.utf8_lossy() }

pub fn second_order() -> Text { second_order_bytes.utf8_lossy() }

pub fn restoring_order() -> Text { restoring_order_bytes.utf8_lossy() }

pub fn part_named(network: Network, name: Str) -> PartId {
  network.parts.find_where(part => part.name == name) else panic("the test names a part")
}

// The starting positions, with these switches moved.
pub fn after_operating(network: Network, switches: [Str]) -> List<Bool> {
  network.links.map(link => {
    link.starts_closed() != (link.switch is some(switch) and switches.has(switch.name))
  })
}

// For each part, whether it's one of these.
pub fn flags_for(network: Network, names: [Str]) -> List<Bool> {
  network.parts.map(part => names.has(part.name))
}

// The example, as the order for C2 leaves it.
pub fn campus_without_c2() -> Text {
  "repair C2\n"
    + campus_text()
      .replace("C2 at Library  closed", "C2 at Library  open normally closed")
      .replace("C2 at Hospital closed", "C2 at Hospital open normally closed")
      .replace("at Labs  open", "at Labs  closed normally open")
      .replace("at Yard  open", "at Yard  closed normally open")
      .replace("and Gym closed", "and Gym open normally closed")
}

// The text with each of these replacements made in turn. Each has to match in just one place.
pub fn edited(text: Str, replacements: [(Str, Str)]) -> Text {
  var changed: Text = text
  for (before, after) in replacements {
    expect changed.count(before) == 1
    changed = changed.replace(before, after)
  }

  changed
}

// The same text, with these buildings marked as sensitive.
pub fn with_sensitive(text: Str, names: [Str]) -> Text {
  text.lines()
    .map(line => {
      is_named = names.any(name => line.starts_with("building {name} "))
      if is_named { "{line} sensitive\n" } else { "{line}\n" }
    })
    .join("")
}
