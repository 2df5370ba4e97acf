// Chooses which buildings to feed when there isn't room for them all.
import ./network { Network, PartId }
import ./order
import ./reach
import ./routing { Routing }
import ./search { Effort, Problem }

pub table Reason | text: Str {
  in_section     | "it's in the repair section"
  no_route       | "no other route reaches it"
  no_capacity    | "there isn't the capacity"
  gave_up        | "the search gave up, so a way may exist (try a higher --effort)"
}

pub data Choice {
  is_fed: List<Bool>,            // for each part, whether it's a building that was chosen
  setting: List<Bool>,           // one that feeds those, before it's settled
  dropped: Map<PartId, Reason>,  // in order of rank
}

// The more important building goes first. Among equals, one that still has power at `start` isn't
// dropped for one that has lost it, smaller loads go first so that more fit, and then the file
// decides.
pub spec fn ranks_ahead(network: Network, start: [Bool], first: Int, second: Int) -> Bool {
  if not (0 <= first < network.parts.size and 0 <= second < network.parts.size) { return false }
  :building(first_load, first_priority) = network.parts[first].kind else return false
  :building(second_load, second_priority) = network.parts[second].kind else return false
  if first_priority != second_priority { return first_priority < second_priority }

  second_is_dark = order.is_isolated(network, start, second)
  if order.is_isolated(network, start, first) != second_is_dark { return second_is_dark }
  if first_load != second_load { first_load < second_load } else { first < second }
}

// There's no way to feed the building along with the chosen ones that rank ahead of it.
pub spec fn has_no_room(network: Network, problem: Problem, is_fed: [Bool], building: Int) -> Bool {
  every routing: Routing {
    if problem.permits(network, routing) and routing.is_live(building) {
      any rival, is_chosen in is_fed {
        is_chosen
          and ranks_ahead(network, problem.start, rival, building)
          and not routing.is_live(rival)
      }
    }
  }
}

pub spec fn Choice.has_true_reasons(self, network: Network, problem: Problem) -> Bool {
  (every _, reason in @dropped { reason is :no_capacity | :gave_up })
    and every building, reason in @dropped {
      if reason is :no_capacity { has_no_room(network, problem, @is_fed, building) }
    }
}

// `problem` wants every building that has a route to a source. If they don't all fit, they're taken
// in turn, from the most important.
pub fn choose(network: Network, problem: Problem, effort: Effort) -> Choice {
  claim result.has_true_reasons(network, problem)

  if search.any_setting(network, problem, effort) is :found(setting) {
    return Choice { is_fed: problem.is_wanted, setting, dropped: Map() }
  }

  take_in_turn(network, problem, :carry_on, effort)
}

// The setting that `choose` would find, unless it would drop a building.
pub fn setting_for_all(network: Network, problem: Problem, effort: Effort) -> List<Bool>? {
  match search.any_setting(network, problem, effort) {
    :found(setting) => setting
    :impossible => none
    :gave_up => {
      choice = take_in_turn(network, problem, :stop, effort)
      if choice.dropped.is_empty() { choice.setting } else { none }
    }
  }
}

// Stopping at the first building that's dropped saves a search for each of the rest, which are then
// neither fed nor dropped.
type AfterDrop = carry_on | stop

// Keeps each building in turn if some setting feeds it together with all that were kept before it.
fn take_in_turn(
  network: Network,
  problem: Problem,
  after_a_drop: AfterDrop,
  effort: Effort,
) -> Choice {
  claim result.has_true_reasons(network, problem)

  // Each search starts from the last one's answer, which usually feeds the next building too.
  var kept = Problem { ..problem, is_wanted: List.filled(network.parts.size, false) }
  var dropped = Map<PartId, Reason>()
  ranked = ranked_buildings(network, problem)
  for index, building in ranked {
    invariant kept.start.size == problem.start.size and every link, closed in problem.start {
      if link < problem.is_fixed.size and problem.is_fixed[link] { kept.start[link] == closed }
    }

    invariant every rival, is_chosen in kept.is_wanted {
      if is_chosen { ranked[..index].has(rival) }
    }

    invariant every _, reason in dropped { reason is :no_capacity | :gave_up }
    invariant every other, reason in dropped {
      if reason is :no_capacity { has_no_room(network, problem, kept.is_wanted, other) }
    }

    spec rivals = kept.is_wanted
    prove not rivals[building]
    kept.is_wanted[building] = true
    match search.any_setting(network, kept, effort) {
      :found(setting) => {
        if not problem.leaves_fixed_links(setting) { panic("a search never moves a fixed link") }
        kept.start = setting
      }
      :impossible => dropped[building] = :no_capacity
      :gave_up => dropped[building] = :gave_up
    }

    kept.is_wanted[building] = not dropped.has(building)
    if after_a_drop is :stop and not dropped.is_empty() { break }
  }

  Choice { is_fed: take kept.is_wanted, setting: take kept.start, dropped }
}

// Takes another quick look at each building that was given up on, and adds it to `kept` if it fits
// with the rest. Returns whether any did.
pub fn Choice.top_up(self, network: Network, edit kept: Problem, effort: Effort) -> Bool {
  // It takes an effort of 2 to try each switch that leads to a building. A long search finds little
  // that the first one missed.
  quick = effort.clamp(2, 100)
  var has_added = false
  for building, reason in @dropped {
    if reason is not :gave_up or kept.is_wanted[building] { continue }
    kept.is_wanted[building] = true
    if search.any_setting(network, kept, quick) is :found(setting) {
      kept.start = setting
      has_added = true
    } else {
      kept.is_wanted[building] = false
    }
  }

  has_added
}

fn ranked_buildings(network: Network, problem: Problem) -> List<PartId> {
  claim every building in result { building < network.parts.size }
  claim every later, building in result {
    every earlier in 0..later {
      ranks_ahead(network, problem.start, result[earlier], building)
    }
  }

  has_power = reach.from_sources(network, problem.start)
  var ranks = List<(Int, Bool, Int, PartId)>()
  for id, part in network.parts {
    invariant every rank in ranks {
      rank.3 < id
        and network.parts[rank.3].kind is :building(load, priority)
        and rank.0 == priority
        and rank.1 == order.is_isolated(network, problem.start, rank.3)
        and rank.2 == load
    }

    invariant every later, rank in ranks {
      every earlier in 0..later { ranks[earlier].3 != rank.3 }
    }

    if problem.is_wanted[id] and part.kind is :building(load, priority) {
      ranks.push((priority, not has_power[id], load, id))
    }
  }

  ranks.sorted().map(rank => rank.3)
}
