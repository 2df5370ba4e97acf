// Drafts the switching order that starts a repair, or the one that ends it.
import ./demand
import ./interruption { Concern, Spared }
import ./network { LinkId, Network, Part, PartId }
import ./normal
import ./order { Order, Stage }
import ./reach
import ./restoring
import ./routing { Route, Routing }
import ./safety
import ./search { Best, Effort, Problem }
import ./section { Section }
import ./sensitive
import ./sequence
import ./shedding { Choice, Reason }
import ./supply { Feed }

part proofs/planner

// A repair has the section of the cable that it takes out. Restoring needn't put any cable back.
pub type Job = repair(Section) | restore(PartId?)

pub data Plan {
  job: Job,
  section: Section,  // of all the cables that are under repair at the end
  order: Order,
  to_warn: List<PartId>,              // the sensitive buildings that lose power, even for good
  interrupted: List<PartId>,          // the buildings that lose power, and get it back
  switched_on: List<PartId>,          // the buildings that start and are normally dark, but end fed
  left_dark: List<(PartId, Reason)>,  // the buildings that are dark at the end
  off_normal: List<LinkId>,           // the switches that end off normal
  stopped_early: Bool,                // whether the setting or the sequence might be bettered
}

// A cable's repair can't be ended, since its crew may not have taken these locks off.
pub data StillLocked { cable: PartId, switches: List<LinkId> }

// All that the summary says is true of the stages that were checked.
pub spec fn is_sound(network: Network, plan: Plan) -> Bool {
  (plan.job is not :repair(named) or section.is_around(network, named.cables, named))
    and lists_repairs(network, plan.job, plan.section.cables)
    and (every id in 0..network.links.size { not is_stopped_by_lock(network, plan.job, id) })
    and section.is_around(network, plan.section.cables, plan.section)
    and order.is_safe_throughout(network, plan.order)
    and order.isolates(network, plan.order, plan.section)
    and order.has_repairs_dead(network, order.starting_positions(network))
    and lists_to_warn(network, plan.order, plan.to_warn)
    and lists_interrupted(network, plan.order, plan.interrupted)
    and lists_switched_on(network, plan.order, plan.switched_on)
    and lists_left_dark(network, plan.order, plan.left_dark)
    and lists_off_normal(network, plan.order, plan.off_normal)
    and every (building, reason) in plan.left_dark {
      is_true_reason(network, plan.section, building, reason)
        and (reason is not :no_capacity
          or is_crowded_out(network, plan.section, plan.order, building))
    }
}

// The cables that are under repair once the job is done.
pub spec fn lists_repairs(network: Network, job: Job, listed: [PartId]) -> Bool {
  (every id in listed { id < network.parts.size }) and every id, part in network.parts {
    listed.has(id) == match job {
      :repair(named) => part.is_under_repair or named.cables.has(id)
      :restore(cable) => part.is_under_repair and cable != id
    }
  }
}

// The job ends a cable's repair, though this switch around its section is locked open and is
// normally closed, and no other repair accounts for the lock.
pub spec fn is_stopped_by_lock(network: Network, job: Job, id: Int) -> Bool {
  job is :restore(some(cable))
    and 0 <= id < network.links.size
    and network.links[id].switch is some(switch)
    and switch.is_locked
    and not switch.starts_closed
    and switch.starts_off_normal
    and section.touches(network, cable, network.links[id])
    and every other, part in network.parts {
      if part.is_under_repair and other != cable {
        not section.touches(network, other, network.links[id])
      }
    }
}

pub spec fn lists_locks(network: Network, job: Job, listed: [LinkId]) -> Bool {
  (every id in listed { id < network.links.size })
    and every id in 0..network.links.size { listed.has(id) == is_stopped_by_lock(network, job, id) }
}

pub spec fn normal_positions(network: Network) -> [Bool] {
  network.links.map(link => {
    link.switch.map(switch => switch.starts_closed != switch.starts_off_normal) else true
  })
}

pub spec fn lists_off_normal(network: Network, drafted: Order, listed: [LinkId]) -> Bool {
  drafted.stages.last() is some(last)
    and last.closed.size == network.links.size
    and (every id in listed { id < network.links.size })
    and every id in 0..network.links.size {
      listed.has(id) == (last.closed[id] != normal_positions(network)[id])
    }
}

pub spec fn ends_dark(network: Network, drafted: Order, part: Int) -> Bool {
  drafted.stages.last() is some(last) and order.is_isolated(network, last.closed, part)
}

pub spec fn loses_power(network: Network, drafted: Order, part: Int) -> Bool {
  drafted.stages.first() is some(first)
    and not order.is_isolated(network, first.closed, part)
    and any stage in drafted.stages { order.is_isolated(network, stage.closed, part) }
}

pub spec fn is_interrupted(network: Network, drafted: Order, part: Int) -> Bool {
  loses_power(network, drafted, part) and not ends_dark(network, drafted, part)
}

// They're in the order of the file.
pub spec fn lists_to_warn(network: Network, drafted: Order, listed: [PartId]) -> Bool {
  (every id in listed { id < network.parts.size })
    and (every i in 1..listed.size { listed[i - 1] < listed[i] })
    and every id, part in network.parts {
      listed.has(id) == (part.is_sensitive and loses_power(network, drafted, id))
    }
}

pub spec fn lists_interrupted(network: Network, drafted: Order, listed: [PartId]) -> Bool {
  (every id in listed { id < network.parts.size }) and every id, part in network.parts {
    listed.has(id) == (part.kind is :building(_, _) and is_interrupted(network, drafted, id))
  }
}

pub spec fn is_dark_now_and_normally(network: Network, part: Int) -> Bool {
  order.is_isolated(network, order.starting_positions(network), part)
    and order.is_isolated(network, normal_positions(network), part)
}

// They're in the order of the file.
pub spec fn lists_switched_on(network: Network, drafted: Order, listed: [PartId]) -> Bool {
  (every id in listed { id < network.parts.size })
    and (every i in 1..listed.size { listed[i - 1] < listed[i] })
    and every id, part in network.parts {
      listed.has(id)
        == (part.kind is :building(_, _)
          and is_dark_now_and_normally(network, id)
          and not ends_dark(network, drafted, id))
    }
}

pub spec fn lists_left_dark(network: Network, drafted: Order, listed: [(PartId, Reason)]) -> Bool {
  (every (id, _) in listed { id < network.parts.size }) and every id, part in network.parts {
    (any (building, _) in listed { building == id })
      == (part.kind is :building(_, _) and ends_dark(network, drafted, id))
  }
}

// For each link, whether it may be closed while the section is under repair.
pub spec fn closable_links(network: Network, repair: Section) -> [Bool] {
  range_list(0, network.links.size).map(id => {
    not repair.boundary.has(id)
      and not (network.links[id].switch is some(switch)
        and switch.is_locked
        and not switch.starts_closed)
  })
}

pub spec fn is_true_reason(
  network: Network,
  repair: Section,
  building: PartId,
  reason: Reason,
) -> Bool {
  is_inside = repair.parts.has(building)
  has_route = not order.is_isolated(network, closable_links(network, repair), building)
  match reason {
    :in_section => is_inside
    :no_route => not is_inside and not has_route
    :no_capacity | :gave_up => not is_inside and has_route
  }
}

// A way to leave the network during the repair: safe, with the boundary open, and with every joint
// and locked switch as it was.
pub spec fn is_alternative(network: Network, repair: Section, stage: Stage) -> Bool {
  safety.is_safe(network, stage.closed, stage.supply) and every id, link in network.links {
    if repair.boundary.has(id) {
      not stage.closed[id]
    } else if link.switch is some(switch) {
      not switch.is_locked or stage.closed[id] == switch.starts_closed
    } else {
      stage.closed[id]
    }
  }
}

// The starting positions, with the boundary open.
pub spec fn once_isolated(network: Network, repair: Section) -> [Bool] {
  range_list(0, network.links.size)
    .map(id => order.starting_positions(network)[id] and not repair.boundary.has(id))
}

// Any alternative that feeds the building darkens one that ranks ahead of it, which the order
// feeds.
pub spec fn is_crowded_out(
  network: Network,
  repair: Section,
  drafted: Order,
  building: Int,
) -> Bool {
  every other: Stage {
    if is_alternative(network, repair, other)
        and not order.is_isolated(network, other.closed, building) {
      any rival in 0..network.parts.size {
        shedding.ranks_ahead(network, once_isolated(network, repair), rival, building)
          and not ends_dark(network, drafted, rival)
          and order.is_isolated(network, other.closed, rival)
      }
    }
  }
}

// Fails if the cable can't be isolated, or else if the network is unsafe as it stands.
pub fn plan(network: Network, cable: PartId, effort: Effort) -> Plan {
  claim if succeeds {
    result.job is :repair(named) and named.cables == [cable] and is_sound(network, result)
  }

  claim if fails section.TiedToSource { source } {
    safety.is_source(network, source) and section.cannot_be_parted(network, cable, source)
  }

  draft(network, :repair(section.around(network, [cable])), effort)
}

// Ends the cable's repair, if there is one, and returns as near to normal as it can. Fails if the
// network is unsafe as it stands, or else if a lock is still on the cable.
pub fn plan_restoring(network: Network, cable: PartId?, effort: Effort) -> Plan {
  claim if succeeds { result.job == :restore(cable) and is_sound(network, result) }

  draft(network, :restore(cable), effort)
}

fn draft(network: Network, job: Job, effort: Effort) -> Plan {
  proved require job is not :repair(named) or section.is_around(network, named.cables, named)
  claim if succeeds { result.job == job and is_sound(network, result) }
  claim if fails StillLocked { switches, .. } {
    not switches.is_empty() and lists_locks(network, job, switches)
  }

  _ = order.starting_stage(network)
  under_repair = network.parts_where(part => part.is_under_repair)
  cables = match job {
    :repair(named) => under_repair + named.cables
    :restore(cable) => under_repair.filter(other => cable != other)
  }

  repair = section.around(network, cables) catch _ { panic("each of the cables can be isolated") }
  if job is :restore(some(cable)) {
    switches = locks_left_on(network, cable, repair)
    if not switches.is_empty() { fail StillLocked { cable, switches } }
  }

  problem = problem_for(network, repair)
  from_normal = if job is :restore(_) {
    restoring.problem_for(network, repair, problem.is_wanted)
  } else {
    none
  }

  choice = choice_for(network, problem, from_normal, effort)
  target = target_for(network, problem, from_normal, choice, effort)
  sequenced = sequence.steps_to(network, target.found, effort)
  steps = sequenced.found
  rehearsed = order.rehearse(network, steps, repair) catch fault {
    panic("the planned steps failed their rehearsal: {fault}")
  }

  for part, is_chosen in choice.is_fed {
    // A building can only be said to crowd another out if the order does feed it.
    invariant every done in 0..part {
      if choice.is_fed[done] { not ends_dark(network, rehearsed, done) }
    }

    if is_chosen and rehearsed.stages[steps.size].is_dead(network, part) {
      panic("a building that was chosen is fed")
    }
  }

  prove every building, reason in choice.dropped {
    if reason is :no_capacity
        and building < network.parts.size
        and network.parts[building].is_building() {
      is_crowded_out(network, repair, rehearsed, building)
    }
  } by {
    no_room_means_crowded_out(network, repair, problem, choice.is_fed, rehearsed, building)
  }

  Plan {
    job,
    section: repair,
    order: rehearsed,
    to_warn: buildings_to_warn(network, rehearsed),
    interrupted: interrupted_buildings(network, rehearsed),
    switched_on: switched_on_buildings(network, rehearsed),
    left_dark: left_dark_buildings(network, repair, rehearsed, problem, choice),
    off_normal: normal.switches_off(network, rehearsed.stages[steps.size].closed),
    stopped_early: target.stopped_early or sequenced.stopped_early,
  }
}

// `staying` is the section of the other cables that are under repair.
fn locks_left_on(network: Network, cable: PartId, staying: Section) -> List<LinkId> {
  proved require lists_repairs(network, :restore(cable), staying.cables)
  proved require section.is_around(network, staying.cables, staying)
  claim lists_locks(network, :restore(cable), result)

  ended = section.around(network, [cable]) catch _ { panic("a cable under repair is isolated") }
  ended.boundary.filter(id => {
    link = network.links[id]
    not link.is_operable() and link.is_normally_closed() and not staying.boundary.has(id)
  })
}

// The network as the order leaves it.
pub fn Plan.network_after(self, network: Network) -> Network {
  proved require is_sound(network, self)
  claim is_left_by(network, self, result)

  closed = @order.stages[@order.steps.size].closed
  parts = List.filled_by(network.parts.size, id => {
    Part { ..network.parts[id], is_under_repair: @section.cables.has(id) }
  })

  Network(parts, List.filled_by(network.links.size, id => network.links[id].set_to(closed[id])))
}

// It stands as the order's last stage does, with the same normal positions and locks.
pub spec fn is_left_by(network: Network, plan: Plan, after: Network) -> Bool {
  after.parts.size == network.parts.size
    and after.links.size == network.links.size
    and (every id, part in network.parts {
      after.parts[id] == Part { ..part, is_under_repair: plan.section.cables.has(id) }
    })
    and plan.order.stages.last() is some(last)
    and last.closed.size == network.links.size
    and every id, link in network.links {
      moved = after.links[id]
      (moved.a, moved.b) == (link.a, link.b)
        and (moved.switch is none) == (link.switch is none)
        and if link.switch is some(before) and moved.switch is some(switch) {
          (switch.name, switch.is_locked) == (before.name, before.is_locked)
            and switch.starts_closed == last.closed[id]
            and moved.is_normally_closed() == link.is_normally_closed()
        }
    }
}

// If the search gives up on a building, it may yet feed them all by setting out from normal.
fn choice_for(network: Network, problem: Problem, from_normal: Problem?, effort: Effort) -> Choice {
  claim result.has_true_reasons(network, problem)

  choice = shedding.choose(network, problem, effort)
  if from_normal is some(other)
      and choice.dropped.any((_, reason) => reason is :gave_up)
      and search.any_setting(network, other, effort) is :found(setting) {
    return Choice { is_fed: other.is_wanted, setting, dropped: Map() }
  }

  choice
}

// The setting that the order ends at. It can have room for a building that the search gave up on
// when it started from elsewhere, so each of those is tried again from there.
fn target_for(
  network: Network,
  problem: Problem,
  from_normal: Problem?,
  choice: Choice,
  effort: Effort,
) -> Best<List<Bool>> {
  var chosen = Problem { ..problem, is_wanted: choice.is_fed }, setting = choice.setting

  // Interruptions and normal positions don't count until the shortest order has taken in all the
  // buildings that it can, so that none of those is left dark for their sake. In the same way,
  // sensitive buildings don't come first until the order that ignores their marks has done so.
  var concern = Concern.nobody
  loop {
    spared = Spared(network, problem.start, chosen.is_wanted, concern)
    target = if concern is not :nobody and from_normal is some(other) {
      restoring.target_for(network, other, chosen.is_wanted, setting, spared, effort)
    } else {
      if concern is :sensitive_first {
        setting = sensitive.put_back(network, chosen, setting, spared, effort)
      }

      best = search.best_setting(network, chosen, setting, spared, effort)
      setting = best.found
      met = demand.assess(network, setting, chosen.is_wanted)
      Best { ..best, found: met.settle_near(network, problem.start) }
    }

    var kept = chosen.starting_at(target.found)
    if choice.top_up(network, edit kept, effort) {
      chosen.is_wanted = kept.is_wanted
      setting = kept.start
    } else if concern is :nobody {
      concern = :by_priority
    } else if concern is :by_priority
        and not spared.sensitive_cut_off(network, target.found).is_empty() {
      concern = :sensitive_first
    } else {
      return target
    }
  }
}

fn buildings_to_warn(network: Network, rehearsed: Order) -> List<PartId> {
  proved require order.is_safe_throughout(network, rehearsed)
  claim lists_to_warn(network, rehearsed, result)

  var buildings = List<PartId>()
  for id, part in network.parts {
    invariant every listed in buildings { listed < id }

    if not part.is_sensitive { continue }
    is_dark = rehearsed.stages.map(stage => stage.is_dead(network, id))
    if not is_dark[0] and is_dark.has(true) { buildings.push(id) }
  }

  buildings
}

fn interrupted_buildings(network: Network, rehearsed: Order) -> List<PartId> {
  proved require order.is_safe_throughout(network, rehearsed)
  claim lists_interrupted(network, rehearsed, result)

  var buildings = List<PartId>()
  for id, part in network.parts {
    invariant every listed in buildings { listed < id }
    invariant every done in 0..id {
      buildings.has(done)
        == (network.parts[done].is_building() and is_interrupted(network, rehearsed, done))
    }

    if not part.is_building() { continue }
    is_dark = rehearsed.stages.map(stage => stage.is_dead(network, id))
    if not is_dark[0] and is_dark.has(true) and not is_dark[rehearsed.steps.size] {
      buildings.push(id)
    }
  }

  buildings
}

fn switched_on_buildings(network: Network, rehearsed: Order) -> List<PartId> {
  proved require order.is_safe_throughout(network, rehearsed)
  claim lists_switched_on(network, rehearsed, result)

  at_normal = network.links.map(link => link.is_normally_closed())
  prove at_normal == normal_positions(network)
  is_normally_fed = reach.from_sources(network, at_normal)
  var buildings = List<PartId>()
  for id, part in network.parts {
    invariant every listed in buildings { listed < id }

    if not part.is_building() or is_normally_fed[id] { continue }
    (first, last) = (rehearsed.stages[0], rehearsed.stages[rehearsed.steps.size])
    if first.is_dead(network, id) and not last.is_dead(network, id) { buildings.push(id) }
  }

  buildings
}

fn left_dark_buildings(
  network: Network,
  repair: Section,
  rehearsed: Order,
  problem: Problem,
  choice: Choice,
) -> List<(PartId, Reason)> {
  proved require order.is_safe_throughout(network, rehearsed)
  proved require wants_all_with_a_route(network, repair, problem.is_wanted)
  proved require every _, reason in choice.dropped { reason is :no_capacity | :gave_up }
  claim lists_left_dark(network, rehearsed, result)
  claim every (building, reason) in result { is_true_reason(network, repair, building, reason) }
  claim every (building, reason) in result {
    if reason is :no_capacity { choice.dropped.get(building) == reason }
  }

  var buildings = List<(PartId, Reason)>()
  for id, part in network.parts {
    invariant every (building, reason) in buildings {
      building < id
        and is_true_reason(network, repair, building, reason)
        and (reason is not :no_capacity or choice.dropped.get(building) == reason)
    }

    invariant every done in 0..id {
      (any (building, _) in buildings { building == done })
        == (network.parts[done].is_building() and ends_dark(network, rehearsed, done))
    }

    if not part.is_building() or not rehearsed.stages[rehearsed.steps.size].is_dead(network, id) {
      continue
    }

    reason: Reason = if repair.parts.has(id) {
      :in_section
    } else if problem.is_wanted[id] {
      choice.dropped.get(id) else panic("a building is either chosen or dropped")
    } else {
      :no_route
    }

    buildings.push((id, reason))
  }

  buildings
}

spec fn wants_all_with_a_route(network: Network, repair: Section, is_wanted: [Bool]) -> Bool {
  is_wanted.size == network.parts.size and every id, part in network.parts {
    is_wanted[id]
      == (part.kind is :building(_, _)
        and not order.is_isolated(network, closable_links(network, repair), id))
  }
}

// With the section isolated, feed every building that has a route to a source.
fn problem_for(network: Network, repair: Section) -> Problem {
  claim wants_all_with_a_route(network, repair, result.is_wanted)
  claim result.start == once_isolated(network, repair)
    and covers_alternatives(network, repair, result.start, result.is_fixed)

  start = repair.isolated(network)
  var is_fixed = network.links.map(link => not link.is_operable())
  for index, link in repair.boundary {
    invariant every id in 0..is_fixed.size {
      is_fixed[id] == (not network.links[id].is_operable() or repair.boundary[..index].has(id))
    }

    is_fixed[link] = true
  }

  usable = List.filled_by(start.size, link => start[link] or not is_fixed[link])
  prove usable == closable_links(network, repair)
  has_route = reach.from_sources(network, usable)
  is_wanted =
    List.filled_by(has_route.size, id => has_route[id] and network.parts[id].is_building())

  proof alternatives_have_routings(network, repair, start, is_fixed)

  // Opening either end of a cable moves the same loads, so the search only needs one of them.
  for cable in network.parts_where(part => part.is_cable()) {
    // Fixing a link must never take an alternative away from the search.
    invariant covers_alternatives(network, repair, start, is_fixed)

    [first, second] = network.links_at(cable) else panic("a cable has two ends")
    if is_fixed[first] or is_fixed[second] or not (start[first] or start[second]) { continue }
    (kept_closed, other) = if start[second] { (second, first) } else { (first, second) }
    proof one_end_is_enough(network, repair, start, is_fixed, cable, kept_closed, other)
    is_fixed[kept_closed] = true
  }

  Problem { start, is_fixed, is_wanted }
}

// The harm that must never be done: unless the search gave up on it, a building is only left dark
// if feeding it would take the power from one that's at least as important.
pub proof fn none_is_dark_for_a_lesser_one(
  network: Network,
  drafted: Plan,
  building: PartId,
  reason: Reason,
  other: Stage,
) {
  require is_sound(network, drafted),
    drafted.left_dark.has((building, reason)),
    reason is not :gave_up
  require is_alternative(network, drafted.section, other),
    not order.is_isolated(network, other.closed, building)
  claim network.parts[building].kind is :building(_, priority) and any id, rival in network.parts {
    rival.kind is :building(_, rival_priority)
      and rival_priority <= priority
      and not ends_dark(network, drafted.order, id)
      and order.is_isolated(network, other.closed, id)
  }

  section.open_boundary_isolates(network, drafted.section, other.closed)
  closing_more_reaches_more(
    network,
    other.closed,
    closable_links(network, drafted.section),
    building,
  )
}

// Another harm: power on anything that a crew is working on, at any stage of an order that doesn't
// end their repair.
pub proof fn no_crew_gets_power(
  network: Network,
  drafted: Plan,
  cable: PartId,
  part: PartId,
  stage: Size,
) {
  require is_sound(network, drafted), stage < drafted.order.stages.size
  require cable < network.parts.size, network.parts[cable].is_under_repair
  require drafted.job is not :restore(some(restored)) or restored != cable
  require part < network.parts.size, section.cannot_be_parted(network, cable, part)
  claim order.is_isolated(network, drafted.order.stages[stage].closed, part)
}

// And a third: a sensitive building has power as the file stands, and its staff aren't warned, but
// it's dark at some stage.
pub proof fn none_loses_power_unwarned(
  network: Network,
  drafted: Plan,
  building: PartId,
  stage: Size,
) {
  require is_sound(network, drafted), stage < drafted.order.stages.size
  require building < network.parts.size, network.parts[building].is_sensitive
  require not order.is_isolated(network, order.starting_positions(network), building)
  require not drafted.to_warn.has(building)
  claim not order.is_isolated(network, drafted.order.stages[stage].closed, building)
}

// And a fourth: a building that may be off on purpose gets power at some stage, and isn't named.
pub proof fn none_is_switched_on_unnamed(
  network: Network,
  drafted: Plan,
  building: PartId,
  stage: Size,
) {
  require is_sound(network, drafted), stage < drafted.order.stages.size
  require building < network.parts.size, network.parts[building].is_building()
  require is_dark_now_and_normally(network, building), not drafted.switched_on.has(building)
  claim order.is_isolated(network, drafted.order.stages[stage].closed, building)
}
