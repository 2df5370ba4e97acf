// Shows that a starved part can't be relieved without a tie. With none, all that's needed below it
// would be live, and be fed just as it is now, so it would be as dark or as overloaded as it is
// now.
part of demand

// Each flagged part is wanted, or feeds another that's flagged.
spec fn lead_to_wanted(forest: Forest, is_wanted: [Bool], is_on_the_way: [Bool]) -> Bool {
  is_on_the_way.size == is_wanted.size and every part, is_flagged in is_on_the_way {
    if is_flagged and not is_wanted[part] {
      any next, position in forest.positions {
        next < is_on_the_way.size
          and is_on_the_way[next]
          and position.feed is some(feed)
          and feed.from == part
      }
    }
  }
}

spec fn are_needed(
  network: Network,
  forest: Forest,
  is_on_the_way: [Bool],
  is_needed: [Bool],
) -> Bool {
  is_needed.size == is_on_the_way.size and every part, is_flagged in is_needed {
    if is_flagged and not is_on_the_way[part] and not safety.is_source(network, part) {
      part < forest.positions.size
        and forest.positions[part].feed is some(feed)
        and feed.from < is_needed.size
        and is_needed[feed.from]
        and feed.link < network.links.size
        and not network.links[feed.link].is_operable()
    }
  }
}

spec fn taken_from(forest: Forest, taken: [Int], from: Int, to: Int) -> Int {
  if 0 <= to < min(forest.positions.size, taken.size)
      and forest.positions[to].feed is some(feed)
      and feed.from == from {
    taken[to]
  } else {
    0
  }
}

spec fn all_taken_from(forest: Forest, taken: [Int], part: Int) -> Int {
  range_list(0, taken.size).sum(next => taken_from(forest, taken, part, next))
}

// A part's flow is what the parts that it feeds take, and none takes more than it needs.
spec fn are_needed_flows(
  network: Network,
  forest: Forest,
  is_needed: [Bool],
  flows: [Int],
  taken: [Int],
) -> Bool {
  flows.size == network.parts.size
    and taken.size == flows.size
    and is_needed.size == flows.size
    and every id, part in network.parts {
      flows[id] >= 0
        and flows[id] == all_taken_from(forest, taken, id)
        and taken[id] <= if is_needed[id] { flows[id] + part.load() } else { 0 }
    }
}

spec fn is_overloaded(network: Network, is_needed: [Bool], flows: [Int], part: Int) -> Bool {
  0 <= part < min(network.parts.size, min(is_needed.size, flows.size))
    and is_needed[part]
    and network.parts[part].limit() is some(limit)
    and flows[part] + network.parts[part].load() > limit
}

proof fn taking_adds_to_one_flow(forest: Forest, taken: [Int], part: Int, flow: Int) {
  require taken.size == forest.positions.size, 0 <= part < taken.size, taken[part] == 0
  claim every other in 0..taken.size {
    all_taken_from(forest, taken.with_item_at(part, flow), other)
      == all_taken_from(forest, taken, other)
        + if forest.positions[part].feed is some(feed) and feed.from == other { flow } else { 0 }
  } by {
    sum_differs_at(
      range_list(0, taken.size),
      part,
      next => taken_from(forest, taken, other, next),
      next => taken_from(forest, taken.with_item_at(part, flow), other, next),
    )
  }
}

spec fn has_no_tie(
  network: Network,
  closed: [Bool],
  forest: Forest,
  routing: Routing,
  top: Int,
) -> Bool {
  safety.follows_switches(network, closed, forest.positions)
    and routing.leads_from_sources(network)
    and 0 <= top < network.parts.size
    and not has_tie_into(routing, closed, forest, top)
}

proof fn feed_is_unchanged(
  network: Network,
  closed: [Bool],
  forest: Forest,
  routing: Routing,
  top: Int,
  part: Int,
) {
  require has_no_tie(network, closed, forest, routing, top)
  require forest.is_below(top, part), routing.is_live(part)
  claim routing.routes[part].feed == forest.positions[part].feed
  decreases routing.routes[part].depth

  if routing.routes[part].feed is some(feed)
      and safety.is_fed_through(network, forest.positions, feed.from, feed.link) {
    feed_is_unchanged(network, closed, forest, routing, top, feed.from)
  }
}

// Counts down as an induction moves away from the roots.
spec fn room_below(forest: Forest, part: Int) -> Int {
  if 0 <= part < forest.positions.size { (1 << 56) - forest.positions[part].depth } else { 0 }
}

proof fn the_way_is_live(
  network: Network,
  closed: [Bool],
  is_wanted: [Bool],
  found: Assessment,
  routing: Routing,
  top: Int,
  part: Int,
) {
  require has_no_tie(network, closed, found.forest, routing, top), routing.meets(network, is_wanted)
  require lead_to_wanted(found.forest, is_wanted, found.is_on_the_way)
  require found.forest.is_below(top, part), found.is_on_the_way[part]
  claim routing.is_live(part)
  decreases room_below(found.forest, part)

  prove every next, position in found.forest.positions {
    if found.is_on_the_way[next] and position.feed is some(feed) and feed.from == part {
      routing.is_live(part)
    }
  } by {
    the_way_is_live(network, closed, is_wanted, found, routing, top, next)
    feed_is_unchanged(network, closed, found.forest, routing, top, next)
  }
}

spec fn is_unrelieved(
  network: Network,
  closed: [Bool],
  is_wanted: [Bool],
  found: Assessment,
  routing: Routing,
  top: Int,
) -> Bool {
  has_no_tie(network, closed, found.forest, routing, top)
    and routing.meets(network, is_wanted)
    and routing.keeps_joints(network, closed)
    and lead_to_wanted(found.forest, is_wanted, found.is_on_the_way)
    and are_needed(network, found.forest, found.is_on_the_way, found.is_needed)
    and (found.is_on_the_way[top] or found.forest.positions[top].feed is none)
}

proof fn what_is_needed_is_live(
  network: Network,
  closed: [Bool],
  is_wanted: [Bool],
  found: Assessment,
  routing: Routing,
  top: Int,
  part: Int,
) {
  require is_unrelieved(network, closed, is_wanted, found, routing, top)
  require found.forest.is_below(top, part), found.is_needed[part]
  claim routing.is_live(part) and routing.routes[part].feed == found.forest.positions[part].feed
  decreases found.forest.positions[part].depth

  if found.is_on_the_way[part] {
    the_way_is_live(network, closed, is_wanted, found, routing, top, part)
  } else if found.forest.positions[part].feed is some(feed) {
    what_is_needed_is_live(network, closed, is_wanted, found, routing, top, feed.from)
  }

  feed_is_unchanged(network, closed, found.forest, routing, top, part)
}

proof fn what_is_needed_is_carried(
  network: Network,
  closed: [Bool],
  is_wanted: [Bool],
  found: Assessment,
  routing: Routing,
  top: Int,
  flows: [Int],
  taken: [Int],
  part: Int,
) {
  require is_unrelieved(network, closed, is_wanted, found, routing, top)
  require are_needed_flows(network, found.forest, found.is_needed, flows, taken)
  require found.forest.is_below(top, part), found.is_needed[part]
  claim flows[part] + network.parts[part].load() <= routing.routes[part].carried
  decreases room_below(found.forest, part)

  what_is_needed_is_live(network, closed, is_wanted, found, routing, top, part)
  prove every next in 0..taken.size {
    taken_from(found.forest, taken, part, next) <= routing.flow(part, next)
  } by {
    if found.is_needed[next]
        and found.forest.positions[next].feed is some(feed)
        and feed.from == part {
      what_is_needed_is_live(network, closed, is_wanted, found, routing, top, next)
      what_is_needed_is_carried(network, closed, is_wanted, found, routing, top, flows, taken, next)
    }
  }
}

proof fn starved_parts_need_ties(
  network: Network,
  closed: [Bool],
  is_wanted: [Bool],
  found: Assessment,
  flows: [Int],
  taken: [Int],
) {
  require found.forest.is_trace_of(network, closed), is_wanted.size == network.parts.size
  require lead_to_wanted(found.forest, is_wanted, found.is_on_the_way)
  require are_needed(network, found.forest, found.is_on_the_way, found.is_needed)
  require are_needed_flows(network, found.forest, found.is_needed, flows, taken)
  require every root in found.dark_roots {
    root < network.parts.size
      and found.is_needed[root]
      and found.forest.positions[root].feed is none
      and not safety.is_source(network, root)
  }

  require every part in found.overloaded { is_overloaded(network, found.is_needed, flows, part) }
  claim found.demands_ties(network, closed, is_wanted)

  prove every routing: Routing {
    every top in 0..network.parts.size {
      if is_unrelieved(network, closed, is_wanted, found, routing, top) {
        not found.is_starved(top)
      }
    }
  } by {
    prove every root in found.dark_roots { root != top } by {
      if root == top {
        what_is_needed_is_live(network, closed, is_wanted, found, routing, top, top)
      }
    }

    prove every part in found.overloaded { not found.forest.is_below(top, part) } by {
      if found.forest.is_below(top, part) {
        what_is_needed_is_carried(
          network, closed, is_wanted, found, routing, top, flows, taken, part,
        )
      }
    }
  }
}
