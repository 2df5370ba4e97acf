// Finds what has to be switched off together with the cable that needs repair.
import ./network { LinkId, Network, PartId }

pub data Section {
  cable: PartId,
  parts: List<PartId>,     // the cable, and all that no switching can part from it
  boundary: List<LinkId>,  // the switches around those parts
}

// No switch that may be operated lies between the cable and this source.
pub data TiedToSource { source: PartId }

pub fn around(network: Network, cable: PartId) -> Section {
  claim if succeeds { result.cable == cable and result.parts.has(cable) }

  var parts = Set.of([cable]), unvisited: List<PartId> = [cable], boundary = Set<LinkId>()
  while unvisited.pop() is some(part) {
    invariant parts.has(cable)

    if network.parts[part].is_source() { fail TiedToSource { source: part } }
    for id in network.links_at(part) {
      link = network.links[id]
      next = link.other_end(part)
      if link.is_operable() or not link.starts_closed() {
        boundary.add(id)
      } else if not parts.has(next) {
        parts.add(next)
        unvisited.push(next)
      }
    }
  }

  Section { cable, parts: parts.keys().sorted(), boundary: boundary.keys().sorted() }
}

// The starting positions, with the whole boundary open.
pub fn Section.isolated(self, network: Network) -> List<Bool> {
  var closed = network.starting_positions()
  for link in @boundary { closed[link] = false }
  closed
}
