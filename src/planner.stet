// Drafts the switching order that starts a repair, or the one that ends it.
import ./network { LinkId, Network, Part, PartId }
import ./normal
import ./order { Order }
import ./safety
import ./search { Effort }
import ./section { Section }
import ./sequence
import ./setup
import ./shedding { Reason }
import ./soundness
import ./summary
import ./target { Target }

// A repair has the section of the cable that it takes out. Restoring needn't put any cable back.
pub type Job = repair(Section) | restore(PartId?)

pub data Plan {
  job: Job,
  section: Section,  // of all the cables that are under repair at the end
  order: Order,
  to_warn: List<PartId>,              // the sensitive buildings that lose power, even for good
  interrupted: List<PartId>,          // the buildings that lose power, and get it back
  switched_on: List<PartId>,          // the buildings that start and are normally dark, but end fed
  left_dark: List<(PartId, Reason)>,  // the buildings that are dark at the end
  off_normal: List<LinkId>,           // the switches that end off normal
  stopped_early: Bool,                // whether the setting or the sequence might be bettered
}

// A cable's repair can't be ended, since its crew may not have taken these locks off.
pub data StillLocked { cable: PartId, switches: List<LinkId> }

// Fails if the cable can't be isolated, or else if the network is unsafe as it stands.
pub fn plan(network: Network, cable: PartId, effort: Effort) -> Plan {
  claim if succeeds {
    result.job is :repair(named) and named.cables == [cable] and soundness.is_sound(network, result)
  }

  claim if fails section.TiedToSource { source } {
    safety.is_source(network, source) and section.cannot_be_parted(network, cable, source)
  }

  job = Job.repair(section.around(network, [cable]))
  draft(network, job, section_after(network, job), effort)
}

// Ends the cable's repair, if there is one, and returns as near to normal as it can. Fails if the
// network is unsafe as it stands, or else if a lock is still on the cable.
pub fn plan_restoring(network: Network, cable: PartId?, effort: Effort) -> Plan {
  claim if succeeds {
    result.job == :restore(cable) and soundness.is_sound(network, result)
  }

  claim if fails StillLocked { switches, .. } {
    not switches.is_empty() and soundness.lists_locks(network, :restore(cable), switches)
  }

  staying = section_after(network, :restore(cable))
  if cable is some(ended) {
    switches = locks_left_on(network, ended, staying)
    if not switches.is_empty() { fail StillLocked { cable: ended, switches } }
  }

  draft(network, :restore(cable), staying, effort)
}

// The section of all the cables that are under repair once the job is done. Fails if the network is
// unsafe as it stands.
fn section_after(network: Network, job: Job) -> Section {
  proved require job is not :repair(named) or section.is_around(network, named.cables, named)
  claim if succeeds { is_section_after(network, job, result) }
  claim if succeeds {
    order.has_repairs_dead(network, order.starting_positions(network))
  }

  _ = order.starting_stage(network)
  under_repair = network.parts_where(part => part.is_under_repair)
  cables = match job {
    :repair(named) => under_repair + named.cables
    :restore(cable) => under_repair.filter(other => cable != other)
  }

  section.around(network, cables) catch _ { panic("each of the cables can be isolated") }
}

spec fn is_section_after(network: Network, job: Job, repair: Section) -> Bool {
  (job is not :repair(named) or section.is_around(network, named.cables, named))
    and soundness.lists_repairs(network, job, repair.cables)
    and section.is_around(network, repair.cables, repair)
}

// `staying` is the section of the other cables that are under repair.
fn locks_left_on(network: Network, cable: PartId, staying: Section) -> List<LinkId> {
  proved require is_section_after(network, :restore(cable), staying)
  claim soundness.lists_locks(network, :restore(cable), result)

  ended = section.around(network, [cable]) catch _ { panic("a cable under repair is isolated") }
  ended.boundary.filter(id => {
    link = network.links[id]
    not link.is_operable() and link.is_normally_closed() and not staying.boundary.has(id)
  })
}

fn draft(network: Network, job: Job, repair: Section, effort: Effort) -> Plan {
  proved require is_section_after(network, job, repair) and soundness.lists_locks(network, job, [])
  proved require order.has_repairs_dead(network, order.starting_positions(network))
  claim result.job == job and soundness.is_sound(network, result)

  problem = setup.from_start(network, repair)
  Target { choice, setting } = match job {
    :repair(_) => target.for_repair(network, problem, effort)
    :restore(_) => {
      from_normal = setup.from_normal(network, repair, problem.is_wanted)
      target.for_restoring(network, problem, from_normal, effort)
    }
  }

  sequenced = sequence.steps_to(network, setting.found, effort)
  rehearsed = order.rehearse(network, sequenced.found, repair) catch fault {
    panic("the planned steps failed their rehearsal: {fault}")
  }

  for part, is_chosen in choice.is_fed {
    // A building can only be said to crowd another out if the order does feed it.
    invariant every done in 0..part {
      if choice.is_fed[done] { not soundness.ends_dark(network, rehearsed, done) }
    }

    if is_chosen and rehearsed.last_stage().is_dead(network, part) {
      panic("a building that was chosen is fed")
    }
  }

  prove every building, reason in choice.dropped {
    if reason is :no_capacity
        and building < network.parts.size
        and network.parts[building].is_building() {
      soundness.is_crowded_out(network, repair, rehearsed, building)
    }
  } by {
    setup.no_room_means_crowded_out(network, repair, problem, choice.is_fed, rehearsed, building)
  }

  Plan {
    job,
    section: repair,
    order: rehearsed,
    to_warn: summary.to_warn(network, rehearsed),
    interrupted: summary.interrupted(network, rehearsed),
    switched_on: summary.switched_on(network, rehearsed),
    left_dark: summary.left_dark(network, repair, rehearsed, problem, choice),
    off_normal: normal.switches_off(network, rehearsed.last_stage().closed),
    stopped_early: setting.stopped_early or sequenced.stopped_early,
  }
}

// The network as the order leaves it.
pub fn Plan.network_after(self, network: Network) -> Network {
  proved require soundness.is_sound(network, self)
  claim soundness.is_left_by(network, self, result)

  closed = @order.last_stage().closed
  parts = List.filled_by(network.parts.size, id => {
    Part { ..network.parts[id], is_under_repair: @section.cables.has(id) }
  })

  Network(parts, List.filled_by(network.links.size, id => network.links[id].set_to(closed[id])))
}
