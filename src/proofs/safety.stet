// Shows that the local rules of `follows_switches` settle what every path can do.
part of safety

proof fn trees_are_safe(network: Network, closed: [Bool], positions: [Position]) {
  claim if follows_switches(network, closed, positions) {
    has_no_loop(network, closed)
      and keeps_sources_apart(network, closed)
      and names_true_sources(network, closed, positions)
  }

  if follows_switches(network, closed, positions) {
    prove every path: Path { not is_loop(network, closed, path) } by {
      no_path_is_a_loop(network, closed, positions, path)
    }

    prove every part in 0..positions.size {
      every source in 0..positions.size {
        reaches(network, closed, source, part)
          == (is_source(network, source) and source == positions[part].root)
      }
    } by {
      only_the_root_reaches(network, closed, positions, source, part)
    }
  }
}

proof fn only_the_root_reaches(
  network: Network,
  closed: [Bool],
  positions: [Position],
  source: Int,
  part: Int,
) {
  require follows_switches(network, closed, positions), 0 <= part < positions.size
  claim reaches(network, closed, source, part)
    == (is_source(network, source) and source == positions[part].root)

  root_has_a_path(network, closed, positions, part)
  prove every path: Path {
    if conducts(network, closed, path, source, part) {
      positions[source].root == positions[part].root
    }
  } by {
    path_stays_in_its_tree(network, closed, positions, path, source, part, path.links.size)
  }
}

proof fn path_stays_in_its_tree(
  network: Network,
  closed: [Bool],
  positions: [Position],
  path: Path,
  from: Int,
  to: Int,
  steps: Int,
) {
  require follows_switches(network, closed, positions)
  require conducts(network, closed, path, from, to), 0 <= steps <= path.links.size
  claim positions[path.parts[steps]].root == positions[from].root
  decreases steps

  if steps > 0 {
    path_stays_in_its_tree(network, closed, positions, path, from, to, steps - 1)
  }
}

proof fn step_follows_a_feed(
  network: Network,
  closed: [Bool],
  positions: [Position],
  path: Path,
  from: Int,
  to: Int,
  step: Int,
) {
  require follows_switches(network, closed, positions)
  require conducts(network, closed, path, from, to), 0 <= step < path.links.size
  claim is_fed_through(network, positions, path.parts[step], path.links[step])
    or is_fed_through(network, positions, path.parts[step + 1], path.links[step])
}

spec fn path_from_root(positions: [Position], part: Int, depth: Int) -> Path {
  decreases depth

  if depth > 0 and 0 <= part < positions.size and positions[part].feed is some(feed) {
    above = path_from_root(positions, feed.from, depth - 1)
    return Path { parts: above.parts + [part], links: above.links + [Int(feed.link)] }
  }

  Path { parts: [part], links: [] }
}

proof fn root_has_a_path(network: Network, closed: [Bool], positions: [Position], part: Int) {
  require follows_switches(network, closed, positions), 0 <= part < positions.size
  claim conducts(
    network,
    closed,
    path_from_root(positions, part, positions[part].depth),
    positions[part].root,
    part,
  )
  decreases positions[part].depth

  if positions[part].feed is some(feed) { root_has_a_path(network, closed, positions, feed.from) }
}

// Which of a path's first `count` parts is furthest from its root.
spec fn deepest(positions: [Position], parts: [Int], count: Int) -> Int {
  claim if count > 0 { 0 <= result < count }
  claim every i in 0..count {
    depth_at(positions, parts, i) <= depth_at(positions, parts, result)
  }

  decreases count

  if count <= 1 { return 0 }
  best = deepest(positions, parts, count - 1)
  if depth_at(positions, parts, count - 1) > depth_at(positions, parts, best) {
    count - 1
  } else {
    best
  }
}

spec fn depth_at(positions: [Position], parts: [Int], i: Int) -> Int {
  if 0 <= i < parts.size and 0 <= parts[i] < positions.size { positions[parts[i]].depth } else { 0 }
}

// A loop would have to enter and leave its deepest part by that part's one feed.
proof fn no_path_is_a_loop(network: Network, closed: [Bool], positions: [Position], path: Path) {
  require follows_switches(network, closed, positions)
  claim not is_loop(network, closed, path)

  if is_loop(network, closed, path) {
    start = path.parts[0]
    size = path.links.size
    leaving = deepest(positions, path.parts, size)
    entering = if leaving == 0 { size - 1 } else { leaving - 1 }
    step_follows_a_feed(network, closed, positions, path, start, start, leaving)
    step_follows_a_feed(network, closed, positions, path, start, start, entering)
  }
}
