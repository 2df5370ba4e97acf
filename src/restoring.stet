// Chooses the setting that a restoring order ends at, by searching outward from normal.
import ./demand
import ./interruption { Spared }
import ./network { Network }
import ./normal
import ./search { Best, Effort, Problem }

// Returns a safe setting that feeds the chosen buildings, as `known` does.
pub fn target_for(
  network: Network,
  from_normal: Problem,
  is_chosen: [Bool],
  known: [Bool],
  spared: Spared,
  effort: Effort,
) -> Best<List<Bool>> {
  // On a large campus the full search may find no answer of its own. It's far easier to find out
  // first which of the switches that `known` has off normal can go back.
  start = from_normal.start
  is_settled = List.filled_by(start.size, link => known[link] == start[link])
  undoing = Problem { start, is_fixed: is_settled, is_wanted: is_chosen }
  nearer = search.most_normal_setting(network, undoing, known, spared, effort).found

  problem = Problem { ..from_normal, is_wanted: is_chosen }
  best = search.most_normal_setting(network, problem, nearer, spared, effort)
  met = demand.assess(network, best.found, is_chosen)
  Best { ..best, found: normal.settle_near_normal(network, best.found, met) }
}
