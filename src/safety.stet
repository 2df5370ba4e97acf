// Says what it means for a setting of the switches to be safe, and checks that. The check takes
// nothing on trust from the code that traced the supply or chose the steps.
import ./network { Link, Network }
import ./supply { Position, Supply }

part proofs/safety

// A walk through the network, in which `links[i]` leads from `parts[i]` to `parts[i + 1]`.
pub spec data Path { parts: List<Int>, links: List<Int> }

pub spec fn joins(link: Link, from: Int, to: Int) -> Bool {
  (link.a == from and link.b == to) or (link.b == from and link.a == to)
}

// Whether the path leads from one part to the other, with no open switch on the way.
pub spec fn conducts(network: Network, closed: [Bool], path: Path, from: Int, to: Int) -> Bool {
  closed.size == network.links.size
    and path.parts.size == path.links.size + 1
    and path.parts[0] == from
    and path.parts[path.links.size] == to
    and (every part in path.parts { 0 <= part < network.parts.size })
    and every i, link in path.links {
      0 <= link < closed.size
        and closed[link]
        and joins(network.links[link], path.parts[i], path.parts[i + 1])
    }
}

pub spec fn is_source(network: Network, part: Int) -> Bool {
  0 <= part < network.parts.size and network.parts[part].kind is :source(_)
}

pub spec fn is_loop(network: Network, closed: [Bool], path: Path) -> Bool {
  path.links.size > 0
    and path.parts.size > 0
    and conducts(network, closed, path, path.parts[0], path.parts[0])
    and every i in 0..path.links.size {
      every j in 0..i { path.links[i] != path.links[j] }
    }
}

pub spec fn has_no_loop(network: Network, closed: [Bool]) -> Bool {
  every path: Path { not is_loop(network, closed, path) }
}

pub spec fn reaches(network: Network, closed: [Bool], source: Int, part: Int) -> Bool {
  is_source(network, source) and any path: Path { conducts(network, closed, path, source, part) }
}

pub spec fn keeps_sources_apart(network: Network, closed: [Bool]) -> Bool {
  every first in 0..network.parts.size {
    every second in 0..network.parts.size {
      if is_source(network, second) and reaches(network, closed, first, second) { first == second }
    }
  }
}

// A source reaches a part exactly when it's that part's root. So a part whose root is a source is
// fed by that one alone, and any other part is dark.
pub spec fn names_true_sources(network: Network, closed: [Bool], positions: [Position]) -> Bool {
  positions.size == network.parts.size and every part, position in positions {
    every source in 0..network.parts.size {
      reaches(network, closed, source, part)
        == (is_source(network, source) and source == position.root)
    }
  }
}

// Whether the part is fed through this link, from a part that's one step nearer to the same root.
pub spec fn is_fed_through(network: Network, positions: [Position], part: Int, link: Int) -> Bool {
  0 <= part < positions.size
    and 0 <= link < network.links.size
    and positions[part].feed is some(feed)
    and feed.link == link
    and feed.from < positions.size
    and joins(network.links[link], feed.from, part)
    and positions[part].depth == positions[feed.from].depth + 1
    and positions[part].root == positions[feed.from].root
}

// The feeds are exactly the closed links, and they lead away from the sources.
pub spec fn follows_switches(network: Network, closed: [Bool], positions: [Position]) -> Bool {
  closed.size == network.links.size
    and positions.size == network.parts.size
    and (every part, position in positions {
      if position.feed is some(feed) {
        not is_source(network, part)
          and is_fed_through(network, positions, part, feed.link)
          and closed[feed.link]
      } else {
        position.root == part
      }
    })
    and every id, link in network.links {
      if closed[id] {
        is_fed_through(network, positions, link.a, id)
          or is_fed_through(network, positions, link.b, id)
      }
    }
}

pub fn check_feeds(network: Network, closed: [Bool], positions: [Position]) -> Bool {
  claim result == follows_switches(network, closed, positions)
  claim if result {
    has_no_loop(network, closed)
      and keeps_sources_apart(network, closed)
      and names_true_sources(network, closed, positions)
  }

  proof trees_are_safe(network, closed, positions)
  if closed.size != network.links.size or positions.size != network.parts.size { return false }
  for part, position in positions {
    if position.feed is some(feed) {
      if network.parts[part].is_source() { return false }
      if not check_feed(network, positions, part, feed.link) or not closed[feed.link] {
        return false
      }
    } else if position.root != part {
      return false
    }
  }

  for id, link in network.links {
    is_a_feed =
      check_feed(network, positions, link.a, id) or check_feed(network, positions, link.b, id)
    if closed[id] and not is_a_feed { return false }
  }

  true
}

fn check_feed(network: Network, positions: [Position], part: Size, link: Size) -> Bool {
  claim result == is_fed_through(network, positions, part, link)

  position = positions.get(part) else return false
  feed = position.feed else return false
  feeder = positions.get(feed.from) else return false
  ends = network.links.get(link) else return false
  feed.link == link
    and ((ends.a, ends.b) == (feed.from, part) or (ends.b, ends.a) == (feed.from, part))
    and position.depth == feeder.depth + 1
    and position.root == feeder.root
}

// What a part takes for itself, which is nothing unless it's a live building.
pub spec fn draw(network: Network, positions: [Position], part: Int) -> Int {
  if is_source(network, positions[part].root) and network.parts[part].kind is :building(load, _) {
    load
  } else {
    0
  }
}

// What flows from one part straight on into another.
pub spec fn flow(supply: Supply, from: Int, to: Int) -> Int {
  if 0 <= to < min(supply.positions.size, supply.carried.size)
      and supply.positions[to].feed is some(feed)
      and feed.from == from {
    supply.carried[to]
  } else {
    0
  }
}

// Each part carries what it draws, and what the parts that it feeds carry.
pub spec fn loads_add_up(network: Network, supply: Supply) -> Bool {
  supply.positions.size == network.parts.size
    and supply.carried.size == network.parts.size
    and every part, carried in supply.carried {
      carried
        == draw(network, supply.positions, part)
          + range_list(0, supply.carried.size).sum(next => flow(supply, part, next))
    }
}

pub spec fn is_within_limits(network: Network, carried: [Int]) -> Bool {
  carried.size == network.parts.size and every id, part in network.parts {
    match part.kind {
      :cable(rating) => carried[id] <= rating
      :source(capacity) => carried[id] <= capacity
      :bus | :building(_, _) => true
    }
  }
}

pub spec fn is_safe(network: Network, closed: [Bool], supply: Supply) -> Bool {
  has_no_loop(network, closed)
    and keeps_sources_apart(network, closed)
    and names_true_sources(network, closed, supply.positions)
    and follows_switches(network, closed, supply.positions)
    and loads_add_up(network, supply)
    and is_within_limits(network, supply.carried)
}

pub fn check_supply(network: Network, closed: [Bool], supply: Supply) -> Bool {
  claim result == is_safe(network, closed, supply)

  check_feeds(network, closed, supply.positions) and check_loads(network, supply)
}

fn check_loads(network: Network, supply: Supply) -> Bool {
  claim result == (loads_add_up(network, supply) and is_within_limits(network, supply.carried))

  count = network.parts.size
  if supply.positions.size != count or supply.carried.size != count { return false }

  var passed_on = List.filled(count, 0)
  for id, position in supply.positions {
    invariant every part in 0..count {
      passed_on[part] == range_list(0, id).sum(next => flow(supply, part, next))
    }

    if position.feed is some(feed) and feed.from < count {
      passed_on[feed.from] += supply.carried[id]
    }
  }

  for id, part in network.parts {
    is_live = network.parts.get(supply.positions[id].root) is some(root) and root.is_source()
    drawn = if is_live { Int(part.load()) } else { 0 }
    if supply.carried[id] != drawn + passed_on[id] { return false }
    if part.limit() is some(limit) and supply.carried[id] > limit { return false }
  }

  true
}
