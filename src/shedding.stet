// Chooses which buildings to feed when there isn't room for them all.
import ./network { Network, PartId }
import ./search { Effort, Problem }
import ./supply

pub table Reason | text: Str {
  in_section     | "it's in the repair section"
  no_route       | "no other route reaches it"
  no_capacity    | "there isn't the capacity"
  gave_up        | "the search gave up, so a way may exist (try a higher --effort)"
}

pub data Choice {
  is_fed: List<Bool>,   // for each part, whether it's a building that was chosen
  setting: List<Bool>,  // one that feeds those, before it's settled
  dropped: Map<PartId, Reason>,
}

// `problem` wants every building that has a route to a source. If they don't all fit, each is taken
// in turn, and is kept if some setting feeds it together with all that were kept before it.
pub fn choose(network: Network, problem: Problem, effort: Effort) -> Choice {
  claim every _, reason in result.dropped { reason is :no_capacity | :gave_up }

  if search.any_setting(network, problem, effort) is :found(setting) {
    return Choice { is_fed: problem.is_wanted, setting, dropped: Map() }
  }

  // Each search starts from the last one's answer, which usually feeds the next building too.
  var kept = Problem { ..problem, is_wanted: List.filled(network.parts.size, false) }
  var dropped = Map<PartId, Reason>()
  for building in ranked_buildings(network, problem) {
    kept.is_wanted[building] = true
    match search.any_setting(network, kept, effort) {
      :found(setting) => kept.start = setting
      :impossible => dropped[building] = :no_capacity
      :gave_up => dropped[building] = :gave_up
    }

    kept.is_wanted[building] = not dropped.has(building)
  }

  Choice { is_fed: take kept.is_wanted, setting: take kept.start, dropped }
}

// The most important first. Among equals, one that still has power isn't dropped for one that has
// lost it, and smaller loads go first so that more buildings fit.
fn ranked_buildings(network: Network, problem: Problem) -> List<PartId> {
  forest = supply.trace(network, problem.start) catch _ { panic("a problem starts with no loop") }
  var ranks = List<(Int, Bool, Int, PartId)>()
  for id, part in network.parts {
    if problem.is_wanted[id] and part.kind is :building(load, priority) {
      ranks.push((priority, not forest.positions[id].is_live(network), load, id))
    }
  }

  ranks.sorted().map(rank => rank.3)
}
