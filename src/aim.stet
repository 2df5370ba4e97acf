// Says what makes one setting better than another. A repair aims to stay near the start, and a
// restoring order aims to end near normal.
import ./demand { Assessment }
import ./interruption { Interrupted, Spared }
import ./network { LinkId, Network }
import ./normal
import ./supply { Inlet }
import ./trial { Trial, differences }

// What it takes to reach a setting once it's settled. Compared in this order, and less is better.
pub data Cost { off_normal: Int = 0, interrupted: Interrupted = [], steps: Int = 0 }

Cost is Ordered

// Links that have to stay as they are, and feeds that also have to keep their direction.
pub data Held { links: List<LinkId> = [], feeds: List<Inlet> = [] }

// A search sets out from the setting that it aims to be near, so each move takes it further away.
pub trait Aim {
  // Whether a setting uses up effort even if it's ruled out by its cost so far.
  const counts_ruled_out: Bool

  // The cost of a setting that meets the demand.
  cost_of(self, network: Network, closed: [Bool], met: Assessment) -> Cost

  // No answer that follows from the trial costs less.
  cost_so_far(self, network: Network, trial: Trial) -> Cost

  // The least that an answer can cost, if it has to feed this many dark trees, and move this many
  // other switches.
  cost_after(self, so_far: Cost, dark_trees: Int, others: Int) -> Cost

  // What can't be moved from a setting without costing more than `best`.
  held_by(self, network: Network, closed: [Bool], best: Cost) -> Held
}

// To interrupt the fewest of the spared buildings, and then to take the fewest steps from `start`.
pub data NearStart { start: [Bool], spared: Spared }

pub NearStart is Aim {
  counts_ruled_out = false

  fn cost_of(self, network: Network, closed: [Bool], met: Assessment) -> Cost {
    steps = differences(@start, met.settle_near(network, @start))
    Cost { interrupted: @spared.interrupted_by(closed), steps }
  }

  // What a trial has opened stays open, so its interruptions can only grow.
  fn cost_so_far(self, _network: Network, trial: Trial) -> Cost {
    Cost { interrupted: @spared.interrupted_by(trial.closed), steps: trial.moved }
  }

  fn cost_after(self, so_far: Cost, dark_trees: Int, others: Int) -> Cost {
    Cost { ..so_far, steps: so_far.steps + dark_trees + others }
  }

  fn held_by(self, _network: Network, closed: [Bool], best: Cost) -> Held {
    Held { feeds: @spared.feeds_to_keep(closed, best.interrupted) }
  }
}

// To leave the fewest switches off normal, and only then to count interruptions and steps. If the
// normal positions have a loop, it may as well be open anywhere, so a move needn't lead further
// away.
pub data NearNormal { has_loop: Bool, spared: Spared }

pub NearNormal is Aim {
  // A search from normal can rule out thousands of settings in a row.
  counts_ruled_out = true

  fn cost_of(self, network: Network, closed: [Bool], met: Assessment) -> Cost {
    settled = normal.settle_near_normal(network, closed, met)
    Cost {
      off_normal: normal.switches_off(network, settled).size,
      interrupted: @spared.interrupted_by(closed),
      steps: differences(network.starting_positions(), settled),
    }
  }

  fn cost_so_far(self, network: Network, trial: Trial) -> Cost {
    Cost { off_normal: normal.switches_off(network, trial.closed).size }
  }

  fn cost_after(self, so_far: Cost, dark_trees: Int, others: Int) -> Cost {
    Cost { off_normal: so_far.off_normal + dark_trees + if @has_loop { 0 } else { others } }
  }

  fn held_by(self, network: Network, closed: [Bool], best: Cost) -> Held {
    var held = Held {}
    if normal.switches_off(network, closed).size < best.off_normal { return held }
    for id, link in network.links {
      if not link.is_normally_closed() { held.links.push(id) }
    }

    held
  }
}
