// Finds all that closed links connect to some parts. Unlike a supply's trace, it allows loops and
// joined sources, so it also works on links that merely could be closed.
import ./network { Network, PartId }
import ./safety { Path, conducts }

part proofs/reach

pub spec fn is_connected(network: Network, closed: [Bool], from: Int, to: Int) -> Bool {
  any path: Path { conducts(network, closed, path, from, to) }
}

// For each part, whether a closed path leads to it from one of `starts`.
pub fn from(network: Network, closed: [Bool], starts: [PartId]) -> List<Bool> {
  require closed.size == network.links.size
  claim result.size == network.parts.size
  claim every part, is_reached in result {
    is_reached == any start in starts { is_connected(network, closed, start, part) }
  }

  var is_reached = List.filled(network.parts.size, false), unvisited = List<PartId>()
  for index, start in starts {
    invariant every part in 0..is_reached.size { is_reached[part] == starts[..index].has(part) }

    is_reached[start] = true
    unvisited.push(start)
  }

  prove every start in starts { is_connected(network, closed, start, start) } by {
    connects_to_itself(network, closed, start)
  }

  while unvisited.pop() is some(part) {
    invariant every start in starts { start < is_reached.size and is_reached[start] }
    invariant every waiting in unvisited { waiting < is_reached.size and is_reached[waiting] }
    invariant are_connected(network, closed, starts, is_reached)
    invariant every id, link in network.links {
      if closed[id] and is_reached[link.a] != is_reached[link.b] {
        unvisited.has(if is_reached[link.a] { link.a } else { link.b })
      }
    }

    for index, id in network.links_at(part) {
      invariant is_reached[part]
      invariant every other, link in network.links {
        if closed[other] and is_reached[link.a] != is_reached[link.b] {
          unvisited.has(if is_reached[link.a] { link.a } else { link.b })
            or network.links_at(part)[index..].has(other)
        }
      }

      next = network.links[id].other_end(part)
      if closed[id] and not is_reached[next] {
        prove every start in starts {
          if is_connected(network, closed, start, part) {
            is_connected(network, closed, start, next)
          }
        } by {
          connects_through(network, closed, start, part, id, next)
        }

        is_reached[next] = true
        unvisited.push(next)
      }
    }
  }

  prove every start in starts {
    every part in 0..is_reached.size {
      if is_connected(network, closed, start, part) { is_reached[part] }
    }
  } by {
    stays_on_one_side(network, closed, is_reached, start, part)
  }

  is_reached
}

// For each part, whether a closed path leads to it from a source.
pub fn from_sources(network: Network, closed: [Bool]) -> List<Bool> {
  claim result.size == network.parts.size
  claim every part, is_reached in result {
    is_reached
      == any source in 0..network.parts.size { safety.reaches(network, closed, source, part) }
  }

  from(network, closed, network.parts_where(part => part.is_source()))
}

// The links that are closed all have both ends on the same side.
pub spec fn is_sealed(network: Network, closed: [Bool], is_inside: [Bool]) -> Bool {
  closed.size == network.links.size
    and is_inside.size == network.parts.size
    and every id, link in network.links {
      if closed[id] { is_inside[link.a] == is_inside[link.b] }
    }
}
