// The power network, as a graph. Cables are nodes of the graph like everything else, so that a
// cable can have a switch at each end, and be live or dead by itself.

// A load or a limit, in whole kilowatts.
pub type Kilowatts = u32

// 1 is the most important.
pub type Priority = Int where it >= 1

// Positions in a Network's `parts` and `links`.
pub type PartId = Size
pub type LinkId = Size

pub type Kind =
  | source(capacity: Kilowatts)
  | bus
  | building(load: Kilowatts, priority: Priority)
  | cable(rating: Kilowatts)

// Only a cable can be under repair, and only a building can be sensitive.
pub data Part { name: Text, kind: Kind, is_under_repair: Bool = false, is_sensitive: Bool = false }

pub fn Part.is_source(self) -> Bool { @kind is :source(_) }

pub fn Part.is_building(self) -> Bool { @kind is :building(_, _) }

pub fn Part.is_cable(self) -> Bool { @kind is :cable(_) }

// What the part itself draws while it's live.
pub fn Part.load(self) -> Kilowatts {
  if @kind is :building(load, _) { load } else { 0 }
}

pub fn Part.priority(self) -> Int? {
  if @kind is :building(_, priority) { priority } else { none }
}

// The most that may flow through the part.
pub fn Part.limit(self) -> Kilowatts? {
  match @kind {
    :source(capacity) => capacity
    :cable(rating) => rating
    :bus | :building(_, _) => none
  }
}

pub data Switch {
  name: Text,
  starts_closed: Bool,
  is_locked: Bool = false,
  starts_off_normal: Bool = false,
}

// Where two parts meet. Without a switch it's a permanent joint, which counts as always closed.
pub data Link { a: PartId, b: PartId, switch: Switch? = none } where a != b

pub fn Link.starts_closed(self) -> Bool { @switch?.starts_closed else true }

pub fn Link.is_normally_closed(self) -> Bool {
  if @switch is some(switch) { switch.starts_closed != switch.starts_off_normal } else { true }
}

// The same link, with its switch in this position. Its normal position stays as it was.
pub fn Link.set_to(self, is_closed: Bool) -> Link {
  switch = @switch else return self
  starts_off_normal = is_closed != @is_normally_closed()
  Link { ..self, switch: Switch { ..switch, starts_closed: is_closed, starts_off_normal } }
}

// Whether an order may open or close it.
pub fn Link.is_operable(self) -> Bool { @switch is some(switch) and not switch.is_locked }

pub fn Link.other_end(self, end: PartId) -> PartId {
  if end == @a { @b } else { @a }
}

pub type Network {
  pub readonly parts: List<Part>,
  pub readonly links: List<Link>,
  links_by_part: List<List<LinkId>>,
}
  claim @links_by_part.size == @parts.size

  // Each part lists exactly the links that end at it.
  claim every id, link in @links {
    link.a < @links_by_part.size
      and link.b < @links_by_part.size
      and @links_by_part[link.a].has(id)
      and @links_by_part[link.b].has(id)
  }

  claim every part, ids in @links_by_part {
    every id in ids {
      id < @links.size and (@links[id].a == part or @links[id].b == part)
    }
  }

pub fn Network.new(take parts: List<Part>, take links: List<Link>) -> Network {
  var links_by_part = List.filled(parts.size, List<LinkId>())
  for id, link in links {
    links_by_part[link.a].push(id)
    links_by_part[link.b].push(id)
  }

  Network { parts, links, links_by_part }
}

pub fn Network.links_at(self, part: PartId) -> [LinkId] { @links_by_part[part] }

// For each link, whether it's closed before any switching.
pub fn Network.starting_positions(self) -> List<Bool> { @links.map(link => link.starts_closed()) }

// The parts that pass a test, in the order of the file.
pub fn Network.parts_where(self, is_wanted: fn(Part) -> Bool) -> List<PartId> {
  claim every id in result { id < @parts.size }
  claim every id, part in @parts { result.has(id) == is_wanted(part) }

  var found = List<PartId>()
  for id, part in @parts {
    if is_wanted(part) { found.push(id) }
  }

  found
}
