// Lists the buildings that an order's summary names, from the stages that were rehearsed.
import ./network { Network, Part, PartId }
import ./order { Order }
import ./reach
import ./search { Problem }
import ./section { Section }
import ./setup
import ./shedding { Choice, Reason }
import ./soundness

pub fn to_warn(network: Network, rehearsed: Order) -> List<PartId> {
  proved require order.is_safe_throughout(network, rehearsed)
  claim soundness.lists_to_warn(network, rehearsed, result)

  parts_listed(network, (id, part) => part.is_sensitive and goes_dark(network, rehearsed, id))
}

pub fn interrupted(network: Network, rehearsed: Order) -> List<PartId> {
  proved require order.is_safe_throughout(network, rehearsed)
  claim soundness.lists_interrupted(network, rehearsed, result)

  parts_listed(network, (id, part) => {
    part.is_building()
      and goes_dark(network, rehearsed, id)
      and not is_dark_at_end(network, rehearsed, id)
  })
}

pub fn switched_on(network: Network, rehearsed: Order) -> List<PartId> {
  proved require order.is_safe_throughout(network, rehearsed)
  claim soundness.lists_switched_on(network, rehearsed, result)

  at_normal = network.links.map(link => link.is_normally_closed())
  prove at_normal == soundness.normal_positions(network)
  is_normally_fed = reach.from_sources(network, at_normal)
  parts_listed(network, (id, part) => {
    part.is_building()
      and not is_normally_fed[id]
      and rehearsed.stages[0].is_dead(network, id)
      and not is_dark_at_end(network, rehearsed, id)
  })
}

pub fn left_dark(
  network: Network,
  repair: Section,
  rehearsed: Order,
  problem: Problem,
  choice: Choice,
) -> List<(PartId, Reason)> {
  proved require order.is_safe_throughout(network, rehearsed)
  proved require setup.wants_all_with_a_route(network, repair, problem.is_wanted)
  proved require every _, reason in choice.dropped { reason is :no_capacity | :gave_up }
  claim soundness.lists_left_dark(network, rehearsed, result)
  claim every (building, reason) in result {
    soundness.is_true_reason(network, repair, building, reason)
  }

  claim every (building, reason) in result {
    if reason is :no_capacity { choice.dropped.get(building) == reason }
  }

  var buildings = List<(PartId, Reason)>()
  for id, part in network.parts {
    invariant every (building, reason) in buildings {
      building < id
        and soundness.is_true_reason(network, repair, building, reason)
        and (reason is not :no_capacity or choice.dropped.get(building) == reason)
    }

    invariant every done in 0..id {
      (any (building, _) in buildings { building == done })
        == (network.parts[done].is_building() and soundness.ends_dark(network, rehearsed, done))
    }

    if not part.is_building() or not is_dark_at_end(network, rehearsed, id) { continue }

    reason: Reason = if repair.parts.has(id) {
      :in_section
    } else if problem.is_wanted[id] {
      choice.dropped.get(id) else panic("a building is either chosen or dropped")
    } else {
      :no_route
    }

    buildings.push((id, reason))
  }

  buildings
}

// The parts that pass a test, in the order of the file. It's inline so that each list's proof sees
// its own test in the loop.
inline fn parts_listed(network: Network, is_listed: fn(PartId, Part) -> Bool) -> List<PartId> {
  var listed = List<PartId>()
  for id, part in network.parts {
    if is_listed(id, part) { listed.push(id) }
  }

  listed
}

// Whether the part has power at the start, and is dark after some step.
fn goes_dark(network: Network, rehearsed: Order, part: PartId) -> Bool {
  proved require order.is_safe_throughout(network, rehearsed)
  claim result == soundness.loses_power(network, rehearsed, part)

  is_dark = rehearsed.stages.map(stage => stage.is_dead(network, part))
  not is_dark[0] and is_dark.has(true)
}

fn is_dark_at_end(network: Network, rehearsed: Order, part: PartId) -> Bool {
  proved require order.is_safe_throughout(network, rehearsed)
  claim result == soundness.ends_dark(network, rehearsed, part)

  rehearsed.last_stage().is_dead(network, part)
}
