// A switching order: its steps, and the state of the network after each. Only `rehearse` can make
// an Order, so the search that chooses the steps needs no proof of its own.
import ./network { LinkId, Network, PartId }
import ./safety
import ./supply { Supply }

pub data Step { link: LinkId, closes: Bool }

pub data Stage { closed: List<Bool>, supply: Supply }

// The first stage is the start, and each step leads to the next.
pub type Order { pub readonly steps: List<Step>, pub readonly stages: List<Stage> }

pub fn Order.last_supply(self) -> read Supply { @stages[@steps.size].supply }

pub type Fault = impossible_step | unsafe_stage | still_live

// The step moves one switch that isn't locked, and nothing else changes.
pub spec fn leads_to(network: Network, before: [Bool], step: Step, after: [Bool]) -> Bool {
  step.link < min(before.size, network.links.size)
    and network.links[step.link].switch is some(switch)
    and not switch.is_locked
    and before[step.link] != step.closes
    and after == before.with_item_at(step.link, step.closes)
}

pub spec fn follows_steps(network: Network, steps: [Step], stages: [Stage]) -> Bool {
  stages.size == steps.size + 1
    and stages[0].closed == network.links.map(link => link.switch?.starts_closed else true)
    and every i, step in steps {
      leads_to(network, stages[i].closed, step, stages[i + 1].closed)
    }
}

// Every path from a source to the part has an open switch.
pub spec fn is_isolated(network: Network, closed: [Bool], part: Int) -> Bool {
  every source in 0..network.parts.size { not safety.reaches(network, closed, source, part) }
}

// Takes the steps on paper, and fails unless they safely isolate all of `section`.
pub fn rehearse(network: Network, steps: [Step], section: [PartId]) -> Order {
  claim if succeeds {
    result.steps == steps and follows_steps(network, steps, result.stages)
  }

  claim if succeeds {
    every stage in result.stages { safety.is_safe(network, stage.closed, stage.supply) }
  }

  claim if succeeds {
    every part in section { is_isolated(network, result.stages[steps.size].closed, part) }
  }

  var stages: List<Stage> = [checked_stage(network, network.starting_positions())]
  for index, step in steps {
    var closed = copy stages[index].closed
    if not network.links[step.link].is_operable() or closed[step.link] == step.closes {
      fail Fault.impossible_step
    }

    closed[step.link] = step.closes
    stages.push(checked_stage(network, closed))
  }

  for part in section {
    if stages[steps.size].supply.source_of(network, part) is not none { fail Fault.still_live }
  }

  Order { steps, stages }
}

fn checked_stage(network: Network, closed: [Bool]) -> Stage {
  claim if succeeds {
    result.closed == closed and safety.is_safe(network, closed, result.supply)
  }

  traced = supply.of(network, closed) catch _ { fail Fault.unsafe_stage }
  if not safety.check_supply(network, closed, traced) { fail Fault.unsafe_stage }
  Stage { closed, supply: traced }
}
