// Finds what has to be switched off together with the cables that need repair.
import ./network { Link, LinkId, Network, PartId }
import ./reach
import ./safety

// The section of several cables is all of theirs together, and needn't be in one piece.
pub data Section {
  cables: List<PartId>,
  parts: List<PartId>,     // the cables, and all that no switching can part from them
  boundary: List<LinkId>,  // the switches around those parts
}

// No switch that may be operated lies between one of the cables and this source.
pub data TiedToSource { source: PartId }

// A permanent joint, or a switch that's locked closed.
pub spec fn is_always_closed(link: Link) -> Bool {
  if link.switch is some(switch) { switch.is_locked and switch.starts_closed } else { true }
}

// They'd still be connected with every switch open, apart from those that are locked closed.
pub spec fn cannot_be_parted(network: Network, from: Int, to: Int) -> Bool {
  reach.is_connected(network, network.links.map(link => is_always_closed(link)), from, to)
}

// The link has an end in the cable's section.
pub spec fn touches(network: Network, cable: Int, link: Link) -> Bool {
  cannot_be_parted(network, cable, link.a) or cannot_be_parted(network, cable, link.b)
}

pub spec fn is_tied_to_any(network: Network, cables: [PartId], part: Int) -> Bool {
  any cable in cables { cannot_be_parted(network, cable, part) }
}

// The parts are all that no switch can part from the cables, and none of them is a source. The
// boundary is every other link that touches them.
pub spec fn is_around(network: Network, cables: [PartId], section: Section) -> Bool {
  section.cables == cables
    and (every cable in cables { section.parts.has(cable) })
    and (every part in section.parts {
      part < network.parts.size and not safety.is_source(network, part)
    })
    and (every part in 0..network.parts.size {
      section.parts.has(part) == is_tied_to_any(network, cables, part)
    })
    and (every id in section.boundary { id < network.links.size })
    and every id, link in network.links {
      section.boundary.has(id)
        == (not is_always_closed(link) and (section.parts.has(link.a) or section.parts.has(link.b)))
    }
}

pub fn around(network: Network, cables: [PartId]) -> Section {
  claim if succeeds { is_around(network, cables, result) }
  claim if fails TiedToSource { source } {
    safety.is_source(network, source) and is_tied_to_any(network, cables, source)
  }

  stays_closed = network.links.map(link => link.starts_closed() and not link.is_operable())
  prove stays_closed == network.links.map(link => is_always_closed(link))
  is_inside = reach.from(network, stays_closed, cables)
  prove every cable in cables { cannot_be_parted(network, cable, cable) } by {
    reach.connects_to_itself(network, stays_closed, cable)
  }

  var parts = List<PartId>(), boundary = List<LinkId>()
  for id, part in network.parts {
    invariant every found in parts { found < id and not safety.is_source(network, found) }

    if not is_inside[id] { continue }
    if part.is_source() { fail TiedToSource { source: id } }
    parts.push(id)
  }

  for id, link in network.links {
    invariant every found in boundary { found < id }

    if not stays_closed[id] and (is_inside[link.a] or is_inside[link.b]) { boundary.push(id) }
  }

  Section { cables, parts, boundary }
}

// With the boundary open, the section is dead however the other switches are set, then or later.
pub proof fn open_boundary_isolates(network: Network, section: Section, closed: [Bool]) {
  require is_around(network, section.cables, section), closed.size == network.links.size
  require every link in section.boundary { not closed[link] }
  claim every part in section.parts {
    every source in 0..network.parts.size { not safety.reaches(network, closed, source, part) }
  }

  is_inside =
    range_list(0, network.parts.size).map(part => is_tied_to_any(network, section.cables, part))
  always_closed = network.links.map(link => is_always_closed(link))
  prove every id, link in network.links {
    if closed[id] { is_inside[link.a] == is_inside[link.b] }
  } by {
    if always_closed[id] {
      prove every cable in section.cables {
        cannot_be_parted(network, cable, link.a) == cannot_be_parted(network, cable, link.b)
      } by {
        reach.connects_through(network, always_closed, cable, link.a, id, link.b)
        reach.connects_through(network, always_closed, cable, link.b, id, link.a)
      }
    }
  }

  prove every part in section.parts {
    every source in 0..network.parts.size { not safety.reaches(network, closed, source, part) }
  } by {
    reach.stays_on_one_side(network, closed, is_inside, source, part)
  }
}

// The starting positions, with the whole boundary open.
pub fn Section.isolated(self, network: Network) -> List<Bool> {
  claim result.size == network.links.size
  claim every id, link in network.links {
    result[id] == (link.starts_closed() and not @boundary.has(id))
  }

  var closed = network.starting_positions()
  for link in @boundary { closed[link] = false }
  closed
}
