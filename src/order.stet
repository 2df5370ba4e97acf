// A switching order: its steps, and the state of the network after each. Only `rehearse` can make
// an Order, so the search that chooses the steps needs no proof of its own.
import ./network { LinkId, Network, PartId }
import ./safety
import ./section { Section }
import ./supply { Supply }

pub data Step { link: LinkId, closes: Bool }

pub data Stage { closed: List<Bool>, supply: Supply }

// The first stage is the start, and each step leads to the next.
pub type Order { pub readonly steps: List<Step>, pub readonly stages: List<Stage> }

pub fn Order.last_stage(self) -> read Stage { @stages[@steps.size] }

pub type Fault =
  | impossible_step
  | unsafe_stage
  | still_live
  | boundary_closed  // a step closes a switch around the section, or none opens it
  | fed_for_a_time   // a part is switched on, and later loses power

// The step moves one switch that isn't locked, and nothing else changes.
pub spec fn leads_to(network: Network, before: [Bool], step: Step, after: [Bool]) -> Bool {
  step.link < min(before.size, network.links.size)
    and network.links[step.link].switch is some(switch)
    and not switch.is_locked
    and before[step.link] != step.closes
    and after == before.with_item_at(step.link, step.closes)
}

pub spec fn starting_positions(network: Network) -> [Bool] {
  network.links.map(link => link.switch?.starts_closed else true)
}

pub spec fn follows_steps(network: Network, steps: [Step], stages: [Stage]) -> Bool {
  stages.size == steps.size + 1
    and stages[0].closed == starting_positions(network)
    and every i, step in steps {
      leads_to(network, stages[i].closed, step, stages[i + 1].closed)
    }
}

// Every path from a source to the part has an open switch.
pub spec fn is_isolated(network: Network, closed: [Bool], part: Int) -> Bool {
  opaque
  every source in 0..network.parts.size { not safety.reaches(network, closed, source, part) }
}

// The section ends dead with its whole boundary open, and no step works against that.
pub spec fn isolates(network: Network, order: Order, section: Section) -> Bool {
  order.stages.last() is some(last)
    and (every part in section.parts { is_isolated(network, last.closed, part) })
    and (every link in section.boundary { link < last.closed.size and not last.closed[link] })
    and (every step in order.steps { not (step.closes and section.boundary.has(step.link)) })
    and every part in section.parts { is_never_switched_on(network, order.stages, part) }
}

pub spec fn is_never_switched_on(network: Network, stages: [Stage], part: Int) -> Bool {
  every later, stage in stages {
    every earlier in 0..later {
      if is_isolated(network, stages[earlier].closed, part) {
        is_isolated(network, stage.closed, part)
      }
    }
  }
}

// Once a part has been switched on it keeps its power, so nothing loses power twice.
pub spec fn restores_for_good(network: Network, stages: [Stage], part: Int) -> Bool {
  every later, stage in stages {
    every earlier in 0..later {
      if is_isolated(network, stages[earlier].closed, part)
          and not is_isolated(network, stage.closed, part) {
        every after in later..stages.size { not is_isolated(network, stages[after].closed, part) }
      }
    }
  }
}

pub spec fn is_safe_throughout(network: Network, order: Order) -> Bool {
  follows_steps(network, order.steps, order.stages)
    and (every stage in order.stages { safety.is_safe(network, stage.closed, stage.supply) })
    and every part in 0..network.parts.size { restores_for_good(network, order.stages, part) }
}

// Takes the steps on paper, and fails unless they safely isolate the section.
pub fn rehearse(network: Network, steps: [Step], section: Section) -> Order {
  claim if succeeds {
    result.steps == steps and is_safe_throughout(network, result)
  }

  claim if succeeds { isolates(network, result, section) }

  var stages: List<Stage> = [checked_stage(network, network.starting_positions())]
  for index, step in steps {
    invariant follows_steps(network, steps[..index], stages)
    invariant every stage in stages { safety.is_safe(network, stage.closed, stage.supply) }

    var closed = copy stages[index].closed
    if not network.links[step.link].is_operable() or closed[step.link] == step.closes {
      fail Fault.impossible_step
    }

    closed[step.link] = step.closes
    stages.push(checked_stage(network, closed))
  }

  last = stages[steps.size]
  for index, part in section.parts {
    invariant every done in section.parts[..index] {
      done < network.parts.size and is_isolated(network, last.closed, done)
    }

    if not last.is_dead(network, part) { fail Fault.still_live }
  }

  for index, link in section.boundary {
    invariant every done in section.boundary[..index] {
      done < last.closed.size
        and not last.closed[done]
        and not steps.has(Step { link: done, closes: true })
    }

    if last.closed[link] or steps.has(Step { link, closes: true }) { fail Fault.boundary_closed }
  }

  for part in 0..network.parts.size {
    invariant every done in 0..part { restores_for_good(network, stages, done) }

    if is_fed_for_a_time(network, stages, part) { fail Fault.fed_for_a_time }
  }

  // The section ends dead, so if it had been switched on, that would only have been for a time.
  prove every part in section.parts { is_never_switched_on(network, stages, part) } by {
    prove restores_for_good(network, stages, part) and is_isolated(network, last.closed, part)
  }

  Order { steps, stages }
}

pub fn Stage.is_dead(self, network: Network, part: PartId) -> Bool {
  proved require safety.is_safe(network, @closed, @supply)
  claim result == is_isolated(network, @closed, part)

  @supply.source_of(network, part) is none
}

fn is_fed_for_a_time(network: Network, stages: [Stage], part: PartId) -> Bool {
  proved require every stage in stages { safety.is_safe(network, stage.closed, stage.supply) }
  claim result == not restores_for_good(network, stages, part)

  is_dead = stages.map(stage => stage.is_dead(network, part))
  went_dead = is_dead.find(true) else return false
  for index in went_dead + 1..stages.size {
    if is_dead[index] and not is_dead[index - 1] { return true }
  }

  false
}

// No source reaches the cable, or anything that no switch can part from it.
pub spec fn has_section_dead(network: Network, closed: [Bool], cable: Int) -> Bool {
  every part in 0..network.parts.size {
    if section.cannot_be_parted(network, cable, part) { is_isolated(network, closed, part) }
  }
}

pub spec fn has_repairs_dead(network: Network, closed: [Bool]) -> Bool {
  every cable, part in network.parts {
    if part.is_under_repair { has_section_dead(network, closed, cable) }
  }
}

// The file marks a cable as under repair, but its section isn't cut off.
pub type UnsafeRepair =
  | tied_to_source(cable: PartId, source: PartId)
  | not_isolated(cable: PartId, closed: List<LinkId>)

// Fails with an UnsafeRepair, or else a supply.Hazard, if the network is unsafe as it stands.
pub fn starting_stage(network: Network) -> Stage {
  claim if succeeds {
    result.closed == starting_positions(network)
      and safety.is_safe(network, result.closed, result.supply)
      and has_repairs_dead(network, result.closed)
  }

  for id, part in network.parts {
    if part.is_under_repair { check_repair(network, id) }
  }

  closed = network.starting_positions()
  traced = supply.of(network, closed)
  if not safety.check_supply(network, closed, traced) {
    panic("the traced supply failed its check")
  }

  Stage { closed, supply: traced }
}

// Fails unless every switch around the cable's section starts open.
fn check_repair(network: Network, cable: PartId) {
  claim if succeeds {
    has_section_dead(network, starting_positions(network), cable)
  }

  repair = section.around(network, [cable]) catch tied {
    fail UnsafeRepair.tied_to_source(cable, tied.source)
  }

  closed = repair.boundary.filter(link => network.links[link].starts_closed())
  if not closed.is_empty() { fail UnsafeRepair.not_isolated(cable, closed) }
  proof section.open_boundary_isolates(network, repair, starting_positions(network))
}

fn checked_stage(network: Network, closed: [Bool]) -> Stage {
  claim if succeeds {
    result.closed == closed and safety.is_safe(network, closed, result.supply)
  }

  traced = supply.of(network, closed) catch _ { fail Fault.unsafe_stage }
  if not safety.check_supply(network, closed, traced) { fail Fault.unsafe_stage }
  Stage { closed, supply: traced }
}
