// A switching order: its steps, and the state of the network after each.
import ./network { LinkId, Network }
import ./safety
import ./supply { Supply }

pub data Step { link: LinkId, closes: Bool }

pub data Stage { closed: List<Bool>, supply: Supply }

// The first stage is the start, and each step leads to the next.
pub data Order { steps: List<Step>, stages: List<Stage> }

pub fn rehearse(network: Network, steps: [Step]) -> Order {
  var closed = network.starting_positions()
  var stages: List<Stage> = [stage(network, closed)]
  for step in steps {
    closed[step.link] = step.closes
    stages.push(stage(network, closed))
  }

  Order { steps, stages }
}

fn stage(network: Network, closed: [Bool]) -> Stage {
  traced = supply.of(network, closed) catch _ { panic("only safe steps are planned") }
  if not safety.check_feeds(network, closed, traced.positions) {
    panic("the supply is traced correctly")
  }

  Stage { closed, supply: traced }
}
