// How paths are made longer, and where they can't go.
part of reach

spec fn are_connected(network: Network, closed: [Bool], starts: [PartId], flags: [Bool]) -> Bool {
  every part, is_flagged in flags {
    if is_flagged {
      any start in starts { is_connected(network, closed, start, part) }
    }
  }
}

pub proof fn connects_to_itself(network: Network, closed: [Bool], part: Int) {
  require closed.size == network.links.size, 0 <= part < network.parts.size
  claim is_connected(network, closed, part, part)

  prove conducts(network, closed, Path { parts: [part], links: [] }, part, part)
}

pub proof fn connects_through(
  network: Network,
  closed: [Bool],
  from: Int,
  to: Int,
  link: Int,
  next: Int,
) {
  require closed.size == network.links.size, 0 <= link < closed.size, closed[link]
  require safety.joins(network.links[link], to, next)
  claim if is_connected(network, closed, from, to) { is_connected(network, closed, from, next) }

  prove every path: Path {
    if conducts(network, closed, path, from, to) { is_connected(network, closed, from, next) }
  } by {
    longer = Path { parts: path.parts + [next], links: path.links + [link] }
    prove conducts(network, closed, longer, from, next)
  }
}

pub proof fn stays_on_one_side(
  network: Network,
  closed: [Bool],
  is_inside: [Bool],
  from: Int,
  to: Int,
) {
  require is_sealed(network, closed, is_inside)
  require 0 <= from < is_inside.size, 0 <= to < is_inside.size
  claim if is_connected(network, closed, from, to) { is_inside[from] == is_inside[to] }

  prove every path: Path {
    if conducts(network, closed, path, from, to) { is_inside[from] == is_inside[to] }
  } by {
    path_stays_on_one_side(network, closed, is_inside, path, from, to, path.links.size)
  }
}

proof fn path_stays_on_one_side(
  network: Network,
  closed: [Bool],
  is_inside: [Bool],
  path: Path,
  from: Int,
  to: Int,
  steps: Int,
) {
  require is_sealed(network, closed, is_inside)
  require conducts(network, closed, path, from, to), 0 <= steps <= path.links.size
  claim is_inside[path.parts[steps]] == is_inside[from]
  decreases steps

  if steps > 0 {
    path_stays_on_one_side(network, closed, is_inside, path, from, to, steps - 1)
  }
}
