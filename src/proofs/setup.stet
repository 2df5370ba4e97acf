// Shows that the problem which the search is given leaves out no alternative.
part of setup

spec fn feeds_as_much(network: Network, routing: Routing, stage: Stage) -> Bool {
  every id, part in network.parts {
    if part.kind is :building(_, _) {
      routing.is_live(id) == not order.is_isolated(network, stage.closed, id)
    }
  }
}

spec fn is_permitted(network: Network, start: [Bool], is_fixed: [Bool], routing: Routing) -> Bool {
  routing.leads_from_sources(network)
    and routing.fits_limits(network)
    and routing.obeys(network, start, is_fixed)
}

pub spec fn covers_alternatives(
  network: Network,
  repair: Section,
  start: [Bool],
  is_fixed: [Bool],
) -> Bool {
  every stage: Stage {
    if is_alternative(network, repair, stage) {
      any routing: Routing {
        is_permitted(network, start, is_fixed, routing) and feeds_as_much(network, routing, stage)
      }
    }
  }
}

spec fn route_of(network: Network, stage: Stage, part: Int) -> Route {
  if 0 <= part < min(stage.supply.positions.size, stage.supply.carried.size)
      and safety.is_source(network, stage.supply.positions[part].root) {
    position = stage.supply.positions[part]
    Route {
      is_live: true,
      feed: position.feed,
      depth: position.depth,
      carried: stage.supply.carried[part],
    }
  } else {
    Route { is_live: false, feed: none, depth: 0, carried: 0 }
  }
}

spec fn routing_of(network: Network, stage: Stage) -> Routing {
  Routing { routes: range_list(0, network.parts.size).map(part => route_of(network, stage, part)) }
}

proof fn no_load_is_negative(network: Network, stage: Stage, part: Int) {
  require safety.follows_switches(network, stage.closed, stage.supply.positions)
  require safety.loads_add_up(network, stage.supply), 0 <= part < network.parts.size
  claim stage.supply.carried[part] >= 0
  decreases (1 << 56) - stage.supply.positions[part].depth

  prove every next in 0..network.parts.size { safety.flow(stage.supply, part, next) >= 0 } by {
    if stage.supply.positions[next].feed is some(feed) and feed.from == part {
      no_load_is_negative(network, stage, next)
    }
  }
}

proof fn a_safe_stage_has_a_routing(network: Network, stage: Stage) {
  require safety.is_safe(network, stage.closed, stage.supply)
  claim routing_of(network, stage).leads_from_sources(network)
  claim routing_of(network, stage).fits_limits(network)
  claim feeds_as_much(network, routing_of(network, stage), stage)

  routing = routing_of(network, stage)
  prove every part in 0..network.parts.size { stage.supply.carried[part] >= 0 } by {
    no_load_is_negative(network, stage, part)
  }

  prove every part in 0..network.parts.size {
    routing.passed_on(part)
      <= range_list(0, network.parts.size).sum(next => safety.flow(stage.supply, part, next))
  }
}

proof fn alternatives_have_routings(
  network: Network,
  repair: Section,
  start: [Bool],
  is_fixed: [Bool],
) {
  require start == once_isolated(network, repair), is_fixed.size == network.links.size
  require every id, link in network.links {
    is_fixed[id] == (not link.is_operable() or repair.boundary.has(id))
  }

  claim covers_alternatives(network, repair, start, is_fixed)

  prove every stage: Stage {
    if is_alternative(network, repair, stage) {
      is_permitted(network, start, is_fixed, routing_of(network, stage))
        and feeds_as_much(network, routing_of(network, stage), stage)
    }
  } by {
    a_safe_stage_has_a_routing(network, stage)
  }
}

// It's a cable with no links but these, neither of which is fixed, and the first is closed.
spec fn has_free_ends(
  network: Network,
  start: [Bool],
  is_fixed: [Bool],
  cable: PartId,
  end: LinkId,
  other: LinkId,
) -> Bool {
  cable < network.parts.size
    and network.parts[cable].kind is :cable(_)
    and max(end, other) < min(network.links.size, min(start.size, is_fixed.size))
    and start[end]
    and not is_fixed[end]
    and not is_fixed[other]
    and every id, link in network.links {
      (link.a == cable or link.b == cable) == (id == end or id == other)
    }
}

// A cable that takes no power through one end feeds nothing, so it may as well hang from that end.
spec fn hung_from(network: Network, routing: Routing, cable: PartId, end: LinkId) -> Routing {
  if end >= network.links.size
      or cable >= routing.routes.size
      or routing.carries_power(network, end) {
    return routing
  }

  from = network.links[end].other_end(cable)
  route = if routing.is_live(from) {
    Route {
      is_live: true,
      feed: Feed { link: end, from },
      depth: routing.routes[from].depth + 1,
      carried: 0,
    }
  } else {
    Route { is_live: false, feed: none, depth: 0, carried: 0 }
  }

  Routing { routes: routing.routes.with_item_at(cable, route) }
}

proof fn hanging_is_harmless(
  network: Network,
  start: [Bool],
  is_fixed: [Bool],
  cable: PartId,
  end: LinkId,
  other: LinkId,
  routing: Routing,
) {
  require has_free_ends(network, start, is_fixed, cable, end, other),
    is_permitted(network, start, is_fixed, routing)
  claim is_permitted(
    network,
    start,
    is_fixed.with_item_at(end, true),
    hung_from(network, routing, cable, end),
  )
  claim every part in 0..network.parts.size {
    part == cable or hung_from(network, routing, cable, end).is_live(part) == routing.is_live(part)
  }

  hung = hung_from(network, routing, cable, end)
  parts = range_list(0, network.parts.size)
  if not routing.carries_power(network, end) {
    prove every route in routing.routes {
      if route.feed is some(feed) { feed.from != cable }
    }

    prove hung.leads_from_sources(network)
    sum_le(parts, next => hung.flow(cable, next), _ => 0)
    prove every part in parts { hung.passed_on(part) <= routing.passed_on(part) } by {
      sum_le(parts, next => hung.flow(part, next), next => routing.flow(part, next))
    }
  }
}

proof fn one_end_is_enough(
  network: Network,
  repair: Section,
  start: [Bool],
  is_fixed: [Bool],
  cable: PartId,
  end: LinkId,
  other: LinkId,
) {
  require has_free_ends(network, start, is_fixed, cable, end, other),
    covers_alternatives(network, repair, start, is_fixed)
  claim covers_alternatives(network, repair, start, is_fixed.with_item_at(end, true))

  prove every stage: Stage {
    every routing: Routing {
      if is_permitted(network, start, is_fixed, routing)
          and feeds_as_much(network, routing, stage) {
        hung = hung_from(network, routing, cable, end)
        is_permitted(network, start, is_fixed.with_item_at(end, true), hung)
          and feeds_as_much(network, hung, stage)
      }
    }
  } by {
    hanging_is_harmless(network, start, is_fixed, cable, end, other, routing)
  }
}

pub proof fn no_room_means_crowded_out(
  network: Network,
  repair: Section,
  problem: Problem,
  is_fed: [Bool],
  drafted: Order,
  building: PartId,
) {
  require problem.start == once_isolated(network, repair),
    covers_alternatives(network, repair, problem.start, problem.is_fixed)
  require shedding.has_no_room(network, problem, is_fed, building)
  require building < network.parts.size, network.parts[building].is_building()
  require every part, is_chosen in is_fed {
    if is_chosen { not soundness.ends_dark(network, drafted, part) }
  }

  claim soundness.is_crowded_out(network, repair, drafted, building)
}
