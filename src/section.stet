// Finds what has to be switched off together with the cable that needs repair.
import ./network { Link, LinkId, Network, PartId }
import ./reach
import ./safety

pub data Section {
  cable: PartId,
  parts: List<PartId>,     // the cable, and all that no switching can part from it
  boundary: List<LinkId>,  // the switches around those parts
}

// No switch that may be operated lies between the cable and this source.
pub data TiedToSource { source: PartId }

// A permanent joint, or a switch that's locked closed.
pub spec fn is_always_closed(link: Link) -> Bool {
  if link.switch is some(switch) { switch.is_locked and switch.starts_closed } else { true }
}

// They'd still be connected with every switch open, apart from those that are locked closed.
pub spec fn cannot_be_parted(network: Network, from: Int, to: Int) -> Bool {
  reach.is_connected(network, network.links.map(link => is_always_closed(link)), from, to)
}

// The parts are all that no switch can part from the cable, and none of them is a source. The
// boundary is every other link that touches them.
pub spec fn is_around(network: Network, cable: Int, section: Section) -> Bool {
  section.cable == cable
    and section.parts.has(section.cable)
    and (every part in section.parts {
      part < network.parts.size and not safety.is_source(network, part)
    })
    and (every part in 0..network.parts.size {
      section.parts.has(part) == cannot_be_parted(network, cable, part)
    })
    and (every id in section.boundary { id < network.links.size })
    and every id, link in network.links {
      section.boundary.has(id)
        == (not is_always_closed(link) and (section.parts.has(link.a) or section.parts.has(link.b)))
    }
}

pub fn around(network: Network, cable: PartId) -> Section {
  claim if succeeds { is_around(network, cable, result) }
  claim if fails TiedToSource { source } {
    safety.is_source(network, source) and cannot_be_parted(network, cable, source)
  }

  stays_closed = network.links.map(link => link.starts_closed() and not link.is_operable())
  prove stays_closed == network.links.map(link => is_always_closed(link))
  is_inside = reach.from(network, stays_closed, [cable])
  proof reach.connects_to_itself(network, stays_closed, cable)
  var parts = List<PartId>(), boundary = List<LinkId>()
  for id, part in network.parts {
    invariant every found in parts { found < id and not safety.is_source(network, found) }

    if not is_inside[id] { continue }
    if part.is_source() { fail TiedToSource { source: id } }
    parts.push(id)
  }

  for id, link in network.links {
    invariant every found in boundary { found < id }

    if not stays_closed[id] and (is_inside[link.a] or is_inside[link.b]) { boundary.push(id) }
  }

  Section { cable, parts, boundary }
}

// With the boundary open, the section is dead however the other switches are set, then or later.
pub proof fn open_boundary_isolates(network: Network, section: Section, closed: [Bool]) {
  require is_around(network, section.cable, section), closed.size == network.links.size
  require every link in section.boundary { not closed[link] }
  claim every part in section.parts {
    every source in 0..network.parts.size { not safety.reaches(network, closed, source, part) }
  }

  is_inside =
    range_list(0, network.parts.size).map(part => cannot_be_parted(network, section.cable, part))
  always_closed = network.links.map(link => is_always_closed(link))
  prove every id, link in network.links {
    if closed[id] { is_inside[link.a] == is_inside[link.b] }
  } by {
    if always_closed[id] {
      reach.connects_through(network, always_closed, section.cable, link.a, id, link.b)
      reach.connects_through(network, always_closed, section.cable, link.b, id, link.a)
    }
  }

  prove every part in section.parts {
    every source in 0..network.parts.size { not safety.reaches(network, closed, source, part) }
  } by {
    reach.stays_on_one_side(network, closed, is_inside, source, part)
  }
}

// The starting positions, with the whole boundary open.
pub fn Section.isolated(self, network: Network) -> List<Bool> {
  claim result.size == network.links.size
  claim every id, link in network.links {
    result[id] == (link.starts_closed() and not @boundary.has(id))
  }

  var closed = network.starting_positions()
  for link in @boundary { closed[link] = false }
  closed
}
