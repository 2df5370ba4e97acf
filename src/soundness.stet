// Says what a sound plan is. These are the exact rules behind what README.md calls proved, and none
// of this is built into the program.
import ./network { LinkId, Network, Part, PartId }
import ./order { Order, Stage }
import ./planner { Job, Plan }
import ./safety
import ./section { Section }
import ./shedding { Reason }

part proofs/soundness

// All that the summary says is true of the stages that were checked.
pub spec fn is_sound(network: Network, plan: Plan) -> Bool {
  (plan.job is not :repair(named) or section.is_around(network, named.cables, named))
    and lists_repairs(network, plan.job, plan.section.cables)
    and (every id in 0..network.links.size { not is_stopped_by_lock(network, plan.job, id) })
    and section.is_around(network, plan.section.cables, plan.section)
    and order.is_safe_throughout(network, plan.order)
    and order.isolates(network, plan.order, plan.section)
    and order.has_repairs_dead(network, order.starting_positions(network))
    and lists_to_warn(network, plan.order, plan.to_warn)
    and lists_interrupted(network, plan.order, plan.interrupted)
    and lists_switched_on(network, plan.order, plan.switched_on)
    and lists_left_dark(network, plan.order, plan.left_dark)
    and lists_off_normal(network, plan.order, plan.off_normal)
    and every (building, reason) in plan.left_dark {
      is_true_reason(network, plan.section, building, reason)
        and (reason is not :no_capacity
          or is_crowded_out(network, plan.section, plan.order, building))
    }
}

// The cables that are under repair once the job is done.
pub spec fn lists_repairs(network: Network, job: Job, listed: [PartId]) -> Bool {
  (every id in listed { id < network.parts.size }) and every id, part in network.parts {
    listed.has(id) == match job {
      :repair(named) => part.is_under_repair or named.cables.has(id)
      :restore(cable) => part.is_under_repair and cable != id
    }
  }
}

// The job ends a cable's repair, though this switch around its section is locked open and is
// normally closed, and no other repair accounts for the lock.
pub spec fn is_stopped_by_lock(network: Network, job: Job, id: Int) -> Bool {
  job is :restore(some(cable))
    and 0 <= id < network.links.size
    and network.links[id].switch is some(switch)
    and switch.is_locked
    and not switch.starts_closed
    and switch.starts_off_normal
    and section.touches(network, cable, network.links[id])
    and every other, part in network.parts {
      if part.is_under_repair and other != cable {
        not section.touches(network, other, network.links[id])
      }
    }
}

pub spec fn lists_locks(network: Network, job: Job, listed: [LinkId]) -> Bool {
  (every id in listed { id < network.links.size })
    and every id in 0..network.links.size { listed.has(id) == is_stopped_by_lock(network, job, id) }
}

pub spec fn normal_positions(network: Network) -> [Bool] {
  network.links.map(link => {
    link.switch.map(switch => switch.starts_closed != switch.starts_off_normal) else true
  })
}

pub spec fn lists_off_normal(network: Network, drafted: Order, listed: [LinkId]) -> Bool {
  drafted.stages.last() is some(last)
    and last.closed.size == network.links.size
    and (every id in listed { id < network.links.size })
    and every id in 0..network.links.size {
      listed.has(id) == (last.closed[id] != normal_positions(network)[id])
    }
}

pub spec fn ends_dark(network: Network, drafted: Order, part: Int) -> Bool {
  drafted.stages.last() is some(last) and order.is_isolated(network, last.closed, part)
}

pub spec fn loses_power(network: Network, drafted: Order, part: Int) -> Bool {
  drafted.stages.first() is some(first)
    and not order.is_isolated(network, first.closed, part)
    and any stage in drafted.stages { order.is_isolated(network, stage.closed, part) }
}

pub spec fn is_interrupted(network: Network, drafted: Order, part: Int) -> Bool {
  loses_power(network, drafted, part) and not ends_dark(network, drafted, part)
}

// They're in the order of the file.
pub spec fn lists_to_warn(network: Network, drafted: Order, listed: [PartId]) -> Bool {
  (every id in listed { id < network.parts.size })
    and (every i in 1..listed.size { listed[i - 1] < listed[i] })
    and every id, part in network.parts {
      listed.has(id) == (part.is_sensitive and loses_power(network, drafted, id))
    }
}

pub spec fn lists_interrupted(network: Network, drafted: Order, listed: [PartId]) -> Bool {
  (every id in listed { id < network.parts.size }) and every id, part in network.parts {
    listed.has(id) == (part.kind is :building(_, _) and is_interrupted(network, drafted, id))
  }
}

pub spec fn is_dark_now_and_normally(network: Network, part: Int) -> Bool {
  order.is_isolated(network, order.starting_positions(network), part)
    and order.is_isolated(network, normal_positions(network), part)
}

// They're in the order of the file.
pub spec fn lists_switched_on(network: Network, drafted: Order, listed: [PartId]) -> Bool {
  (every id in listed { id < network.parts.size })
    and (every i in 1..listed.size { listed[i - 1] < listed[i] })
    and every id, part in network.parts {
      listed.has(id)
        == (part.kind is :building(_, _)
          and is_dark_now_and_normally(network, id)
          and not ends_dark(network, drafted, id))
    }
}

pub spec fn lists_left_dark(network: Network, drafted: Order, listed: [(PartId, Reason)]) -> Bool {
  (every (id, _) in listed { id < network.parts.size }) and every id, part in network.parts {
    (any (building, _) in listed { building == id })
      == (part.kind is :building(_, _) and ends_dark(network, drafted, id))
  }
}

// For each link, whether it may be closed while the section is under repair.
pub spec fn closable_links(network: Network, repair: Section) -> [Bool] {
  range_list(0, network.links.size).map(id => {
    not repair.boundary.has(id)
      and not (network.links[id].switch is some(switch)
        and switch.is_locked
        and not switch.starts_closed)
  })
}

pub spec fn is_true_reason(
  network: Network,
  repair: Section,
  building: PartId,
  reason: Reason,
) -> Bool {
  is_inside = repair.parts.has(building)
  has_route = not order.is_isolated(network, closable_links(network, repair), building)
  match reason {
    :in_section => is_inside
    :no_route => not is_inside and not has_route
    :no_capacity | :gave_up => not is_inside and has_route
  }
}

// A way to leave the network during the repair: safe, with the boundary open, and with every joint
// and locked switch as it was.
pub spec fn is_alternative(network: Network, repair: Section, stage: Stage) -> Bool {
  safety.is_safe(network, stage.closed, stage.supply) and every id, link in network.links {
    if repair.boundary.has(id) {
      not stage.closed[id]
    } else if link.switch is some(switch) {
      not switch.is_locked or stage.closed[id] == switch.starts_closed
    } else {
      stage.closed[id]
    }
  }
}

// The starting positions, with the boundary open.
pub spec fn once_isolated(network: Network, repair: Section) -> [Bool] {
  range_list(0, network.links.size)
    .map(id => order.starting_positions(network)[id] and not repair.boundary.has(id))
}

// Any alternative that feeds the building darkens one that ranks ahead of it, which the order
// feeds.
pub spec fn is_crowded_out(
  network: Network,
  repair: Section,
  drafted: Order,
  building: Int,
) -> Bool {
  every other: Stage {
    if is_alternative(network, repair, other)
        and not order.is_isolated(network, other.closed, building) {
      any rival in 0..network.parts.size {
        shedding.ranks_ahead(network, once_isolated(network, repair), rival, building)
          and not ends_dark(network, drafted, rival)
          and order.is_isolated(network, other.closed, rival)
      }
    }
  }
}

// The network to be saved stands as the order's last stage does, with the same normal positions and
// locks.
pub spec fn is_left_by(network: Network, plan: Plan, after: Network) -> Bool {
  after.parts.size == network.parts.size
    and after.links.size == network.links.size
    and (every id, part in network.parts {
      after.parts[id] == Part { ..part, is_under_repair: plan.section.cables.has(id) }
    })
    and plan.order.stages.last() is some(last)
    and last.closed.size == network.links.size
    and every id, link in network.links {
      moved = after.links[id]
      (moved.a, moved.b) == (link.a, link.b)
        and (moved.switch is none) == (link.switch is none)
        and if link.switch is some(before) and moved.switch is some(switch) {
          (switch.name, switch.is_locked) == (before.name, before.is_locked)
            and switch.starts_closed == last.closed[id]
            and moved.is_normally_closed() == link.is_normally_closed()
        }
    }
}
