// Gives the search for a repair's setting a head start. On a large campus that search may stop
// before it has found any way to leave a sensitive building on its feed.
import ./interruption { Spared }
import ./network { LinkId, Network }
import ./radial
import ./search { Effort, Problem }
import ./shedding

// Returns a setting that meets the demand, as this one does, and moves no other sensitive building.
// It may move fewer of them.
pub fn put_back(
  network: Network,
  problem: Problem,
  take setting: List<Bool>,
  spared: Spared,
  effort: Effort,
) -> List<Bool> {
  // Each is tried in turn, from the most important. These searches share the effort.
  moved = spared.sensitive_cut_off(network, setting)
  for building in moved {
    still_moved = spared.sensitive_cut_off(network, setting)
    if not still_moved.has(building) { continue }
    feeds = spared.sensitive_feeds(network, still_moved.filter(other => other != building))
    held = holding(network, problem, feeds, setting)
    if search.any_setting(network, held, effort.ceil_div(moved.size)) is :found(better) {
      setting = better
    }
  }

  if spared.sensitive_cut_off(network, setting).is_empty() { return setting }

  // A way to leave them all alone can be far from that setting. It's easier to find by holding
  // every one of their feeds, and taking in the buildings one at a time.
  held = holding(network, problem, spared.sensitive_feeds(network, []), problem.start)
  shedding.setting_for_all(network, held, effort) else setting
}

// The problem with these feeds fixed. It starts with each other part fed as the setting has it.
fn holding(network: Network, problem: Problem, feeds: [LinkId], setting: [Bool]) -> Problem {
  var is_fixed = copy problem.is_fixed
  for link in feeds { is_fixed[link] = true }

  held = List.filled_by(setting.size, id => is_fixed[id] and problem.start[id])
  forest = radial.trace(network, setting)
  other_feeds = forest.order
    .filter_map(part => forest.positions[part].feed?.link)
    .filter(id => not is_fixed[id])
  start = radial.extended(network, held, other_feeds)
  Problem { start, is_fixed, is_wanted: problem.is_wanted }
}
