// Chooses the buildings to feed, and the setting that an order ends at.
//
// A setting can have room for a building that the search gave up on when it started from elsewhere.
// So the setting is chosen in passes, and each pass takes in all such buildings that it can before
// the next one cares about more. The first only counts steps, so that no building is left dark to
// spare an interruption or to end nearer to normal. The second has the job's own aim. The third
// also puts the sensitive buildings first, and is only needed if the second moved one.
import ./demand
import ./interruption { Concern, Spared }
import ./network { Network }
import ./normal
import ./search { Best, Effort, Problem }
import ./sensitive
import ./shedding { Choice }

// `choice` is who was chosen before the passes, which may have added to them.
pub data Target { choice: Choice, setting: Best<List<Bool>> }

pub fn for_repair(network: Network, problem: Problem, effort: Effort) -> Target {
  claim result.choice.has_true_reasons(network, problem)

  choice = shedding.choose(network, problem, effort)
  var passes = Passes(network, problem, choice, effort)
  _ = passes.run(:nobody, Passes.nearest_to_start)
  var setting = passes.run(:by_priority, Passes.nearest_to_start)
  if passes.moves_a_sensitive_building(setting.found) {
    setting = passes.run(:sensitive_first, Passes.nearest_after_putting_back)
  }

  Target { choice, setting }
}

// `from_normal` wants the same buildings as `problem`, but sets out from normal.
pub fn for_restoring(
  network: Network,
  problem: Problem,
  from_normal: Problem,
  effort: Effort,
) -> Target {
  claim result.choice.has_true_reasons(network, problem)

  // If the search gives up on a building, it may yet feed them all by setting out from normal.
  var choice = shedding.choose(network, problem, effort)
  if choice.dropped.any((_, reason) => reason is :gave_up)
      and search.any_setting(network, from_normal, effort) is :found(for_all) {
    choice = Choice { is_fed: from_normal.is_wanted, setting: for_all, dropped: Map() }
  }

  var passes = Passes(network, problem, choice, effort)
  _ = passes.run(:nobody, Passes.nearest_to_start)
  var setting =
    passes.run(:by_priority, (edit so_far, spared) => so_far.nearest_to_normal(from_normal, spared))
  if passes.moves_a_sensitive_building(setting.found) {
    setting = passes.run(:sensitive_first, (edit so_far, spared) => {
      so_far.nearest_to_normal(from_normal, spared)
    })
  }

  Target { choice, setting }
}

// What each pass hands on to the next.
type Passes {
  network: read Network,
  choice: read Choice,
  effort: Effort,
  chosen: Problem,    // which wants the buildings that have been taken in so far
  known: List<Bool>,  // a setting that meets its demand
}

fn Passes.new(network: Network, problem: Problem, choice: Choice, effort: Effort) -> Passes {
  chosen = Problem { ..problem, is_wanted: choice.is_fed }
  Passes { network, choice, effort, chosen, known: choice.setting }
}

// Finds the best safe setting for the chosen buildings, and again whenever that has room for more.
fn Passes.run(
  edit self,
  concern: Concern,
  find_best: fn(edit Passes, Spared) -> Best<List<Bool>>,
) -> Best<List<Bool>> {
  loop {
    best = find_best(edit self, @spared(concern))
    var kept = @chosen.starting_at(best.found)
    if not @choice.top_up(@network, edit kept, @effort) { return best }
    @chosen.is_wanted = kept.is_wanted
    @known = kept.start
  }
}

fn Passes.spared(self, concern: Concern) -> Spared {
  Spared(@network, @chosen.start, @chosen.is_wanted, concern)
}

fn Passes.moves_a_sensitive_building(self, setting: [Bool]) -> Bool {
  not @spared(:by_priority).sensitive_cut_off(@network, setting).is_empty()
}

// The next search sets out to beat the setting that this one finds.
fn Passes.nearest_to_start(edit self, spared: Spared) -> Best<List<Bool>> {
  best = search.best_setting(@network, @chosen, @known, spared, @effort)
  @known = best.found
  met = demand.assess(@network, @known, @chosen.is_wanted)
  Best { ..best, found: met.settle_near(@network, @chosen.start) }
}

fn Passes.nearest_after_putting_back(edit self, spared: Spared) -> Best<List<Bool>> {
  @known = sensitive.put_back(@network, @chosen, @known, spared, @effort)
  @nearest_to_start(spared)
}

fn Passes.nearest_to_normal(self, from_normal: Problem, spared: Spared) -> Best<List<Bool>> {
  // On a large campus the full search may find no answer of its own. It's far easier to find out
  // first which of the switches that the known setting has off normal can go back.
  (start, is_wanted) = (from_normal.start, @chosen.is_wanted)
  is_at_normal = List.filled_by(start.size, link => @known[link] == start[link])
  undoing = Problem { start, is_fixed: is_at_normal, is_wanted }
  nearer = search.most_normal_setting(@network, undoing, @known, spared, @effort).found

  problem = Problem { ..from_normal, is_wanted }
  best = search.most_normal_setting(@network, problem, nearer, spared, @effort)
  met = demand.assess(@network, best.found, is_wanted)
  Best { ..best, found: normal.settle_near_normal(@network, best.found, met) }
}
