// Shows that a sound plan does none of the four harms that must never be done.
part of soundness

// Unless the search gave up on it, a building is only left dark
// if feeding it would take the power from one that's at least as important.
pub proof fn none_is_dark_for_a_lesser_one(
  network: Network,
  drafted: Plan,
  building: PartId,
  reason: Reason,
  other: Stage,
) {
  require is_sound(network, drafted),
    drafted.left_dark.has((building, reason)),
    reason is not :gave_up
  require is_alternative(network, drafted.section, other),
    not order.is_isolated(network, other.closed, building)
  claim network.parts[building].kind is :building(_, priority) and any id, rival in network.parts {
    rival.kind is :building(_, rival_priority)
      and rival_priority <= priority
      and not ends_dark(network, drafted.order, id)
      and order.is_isolated(network, other.closed, id)
  }

  section.open_boundary_isolates(network, drafted.section, other.closed)
  closing_more_reaches_more(
    network,
    other.closed,
    closable_links(network, drafted.section),
    building,
  )
}

// There's no power on anything that a crew is working on, at any stage of an order that doesn't
// end their repair.
pub proof fn no_crew_gets_power(
  network: Network,
  drafted: Plan,
  cable: PartId,
  part: PartId,
  stage: Size,
) {
  require is_sound(network, drafted), stage < drafted.order.stages.size
  require cable < network.parts.size, network.parts[cable].is_under_repair
  require drafted.job is not :restore(some(restored)) or restored != cable
  require part < network.parts.size, section.cannot_be_parted(network, cable, part)
  claim order.is_isolated(network, drafted.order.stages[stage].closed, part)
}

// A sensitive building that has power as the file stands keeps it at every stage, unless its staff
// are warned.
pub proof fn none_loses_power_unwarned(
  network: Network,
  drafted: Plan,
  building: PartId,
  stage: Size,
) {
  require is_sound(network, drafted), stage < drafted.order.stages.size
  require building < network.parts.size, network.parts[building].is_sensitive
  require not order.is_isolated(network, order.starting_positions(network), building)
  require not drafted.to_warn.has(building)
  claim not order.is_isolated(network, drafted.order.stages[stage].closed, building)
}

// A building that may be off on purpose stays dark at every stage, unless it's named.
pub proof fn none_is_switched_on_unnamed(
  network: Network,
  drafted: Plan,
  building: PartId,
  stage: Size,
) {
  require is_sound(network, drafted), stage < drafted.order.stages.size
  require building < network.parts.size, network.parts[building].is_building()
  require is_dark_now_and_normally(network, building), not drafted.switched_on.has(building)
  claim order.is_isolated(network, drafted.order.stages[stage].closed, building)
}

proof fn closing_more_reaches_more(network: Network, closed: [Bool], more: [Bool], part: Int) {
  require more.size == closed.size,
    every link, is_closed in closed {
      if is_closed { more[link] }
    }

  claim if order.is_isolated(network, more, part) { order.is_isolated(network, closed, part) }
}
