// Shows that an area's loads all have to come through the ways into it.
part of capacity

spec fn is_in(area: [Bool], part: Int) -> Bool { 0 <= part < area.size and area[part] }

spec fn is_way_in(network: Network, is_usable: [Bool], area: [Bool], part: Int) -> Bool {
  is_in(area, part)
    and (safety.is_source(network, part) or any id, link in network.links {
      is_in(is_usable, id)
        and ((link.a == part and not is_in(area, link.b))
          or (link.b == part and not is_in(area, link.a)))
    })
}

spec fn load_in(network: Network, is_wanted: [Bool], area: [Bool], part: Int) -> Int {
  if is_in(area, part) and is_in(is_wanted, part) and part < network.parts.size {
    network.parts[part].load()
  } else {
    0
  }
}

spec fn room_at(network: Network, is_usable: [Bool], area: [Bool], part: Int) -> Int {
  if is_way_in(network, is_usable, area, part)
      and part < network.parts.size
      and network.parts[part].limit() is some(limit) {
    limit
  } else {
    0
  }
}

spec fn carried_in(routing: Routing, area: [Bool], part: Int) -> Int {
  if is_in(area, part) and part < routing.routes.size { routing.routes[part].carried } else { 0 }
}

spec fn flow_from(routing: Routing, area: [Bool], from: Int, to: Int) -> Int {
  if is_in(area, from) { routing.flow(from, to) } else { 0 }
}

spec fn sent(routing: Routing, area: [Bool], part: Int) -> Int {
  if is_in(area, part) { routing.passed_on(part) } else { 0 }
}

spec fn received(routing: Routing, area: [Bool], part: Int) -> Int {
  if 0 <= part < routing.routes.size and routing.routes[part].feed is some(feed) {
    flow_from(routing, area, feed.from, part)
  } else {
    0
  }
}

// What the area's parts send each other cancels out, which leaves its loads and its ways in.
proof fn loads_come_through_the_ways_in(
  network: Network,
  is_usable: [Bool],
  is_wanted: [Bool],
  area: [Bool],
  routing: Routing,
) {
  require routing.meets(network, is_wanted),
    keeps_to(network, routing, is_usable),
    area.size == network.parts.size
  require every id, part in network.parts {
    if is_way_in(network, is_usable, area, id) { part.limit() is not none }
  }

  claim range_list(0, area.size).sum(part => load_in(network, is_wanted, area, part))
    <= range_list(0, area.size).sum(part => room_at(network, is_usable, area, part))

  parts = range_list(0, area.size)
  all_that_is_sent_is_received(routing, area)

  // What a part carries covers its own load and what it sends on.
  prove every part in parts {
    load_in(network, is_wanted, area, part) + sent(routing, area, part)
      <= carried_in(routing, area, part)
  }

  // That's within its limit if it's a way in, and otherwise comes from inside the area.
  prove every part in parts {
    carried_in(routing, area, part)
      <= room_at(network, is_usable, area, part) + received(routing, area, part)
  }

  sum_le(
    parts,
    part => load_in(network, is_wanted, area, part) + sent(routing, area, part),
    part => room_at(network, is_usable, area, part) + received(routing, area, part),
  )
}

proof fn all_that_is_sent_is_received(routing: Routing, area: [Bool]) {
  require area.size == routing.routes.size
  claim range_list(0, area.size).sum(part => sent(routing, area, part))
    == range_list(0, area.size).sum(part => received(routing, area, part))

  parts = range_list(0, area.size)
  prove every to in parts {
    received(routing, area, to) == parts.sum(from => flow_from(routing, area, from, to))
  } by {
    if routing.routes[to].feed is some(feed) and feed.from < area.size {
      sum_differs_at(parts, feed.from, from => flow_from(routing, area, from, to), _ => 0)
    }
  }

  sum_by_rows_or_columns(
    parts,
    parts,
    (from, to) => flow_from(routing, area, from, to),
    from => sent(routing, area, from),
    to => received(routing, area, to),
  )
}
