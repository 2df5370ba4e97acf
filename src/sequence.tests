import ./model { State }
import ./network { PartId }
import ./network_file
import ./planner
import ./supply

// Calls `check` with the target and the steps for each repair of a random network.
fn each_sequence(seed: u32, check: fn(Network, [Bool], [Step])) {
  network = model.small_network(seed)
  for cable in network.parts_where(part => part.is_cable()) {
    drafted = planner.plan(network, cable, 1_000_000) catch _ { continue }
    check(network, drafted.order.last_stage().closed, drafted.order.steps)
  }
}

fn state_at(network: Network, closed: [Bool]) -> State {
  model.state_of(network, closed) else panic("the setting is safe")
}

// The settings that are one step nearer to the target, are safe, and switch nothing on through a
// switch that has yet to be opened.
fn next_settings(network: Network, closed: [Bool], target: [Bool]) -> List<List<Bool>> {
  var settings = List<List<Bool>>()
  before = state_at(network, closed)
  for link, is_closed in closed {
    if is_closed == target[link] { continue }
    var next = copy closed
    next[link] = target[link]
    after = model.state_of(network, next) else continue
    lasting = state_at(network, List.filled_by(next.size, id => next[id] and target[id]))
    is_for_good = List.filled_by(network.parts.size, part => {
      before.sources[part] is not none or after.sources[part] == lasting.sources[part]
    })

    if not is_for_good.has(false) { settings.push(next) }
  }

  settings
}

fn dead_parts(network: Network, closed: [Bool]) -> List<PartId> {
  sources = state_at(network, closed).sources
  List<PartId>.filled_by(sources.size, part => part).filter(part => sources[part] is none)
}

fn dark_counts(network: Network, closed: [Bool]) -> List<Int> {
  model.count_by_priority(network, dead_parts(network, closed))
}

test "in the draft, no other step could have come next and left less important buildings dark" (
  seed: u32,
) {
  each_sequence(seed, (network, target, _) => {
    var closed = network.starting_positions()
    for step in greedy.one_at_a_time(network, target) {
      choices = next_settings(network, closed, target)
      closed[step.link] = step.closes
      expect choices.has(closed)
      expect dark_counts(network, closed) == choices.map(next => dark_counts(network, next)).min()
    }
  })
}

// The fewest steps that the building can be dark for, in any order of the steps that are left.
fn shortest_outage(
  network: Network,
  closed: [Bool],
  target: [Bool],
  building: PartId,
  edit known: Map<List<Bool>, Int>,
) -> Int {
  if known.get(closed) is some(steps) { return steps }
  var outages = List<Int>()
  for next in next_settings(network, closed, target) {
    outages.push(shortest_outage(network, next, target, building, edit known))
  }

  steps = (outages.min() else 0)
    + if state_at(network, closed).sources[building] is none { 1 } else { 0 }
  known[copy closed] = steps
  steps
}

test "the most important building that's interrupted is dark for as few steps as it can be" {
  var compared = 0
  for seed in 0..1000 {
    each_sequence(u32(seed), (network, target, steps) => {
      var closed = network.starting_positions(), outages = Map<PartId, Int>()
      if dark_counts(network, closed).sum() > 0 { return }
      for step in steps {
        closed[step.link] = step.closes
        for id, source in state_at(network, closed).sources {
          if source is none and network.parts[id].is_building() { outages.increment(id) }
        }
      }

      ranked = outages.keys().sorted_by(id => network.parts[id].priority() else 0)
      first = ranked.first() else return
      is_tied = ranked.get(1) is some(second)
        and network.parts[second].priority() == network.parts[first].priority()
      if is_tied or state_at(network, target).sources[first] is none { return }

      var known = Map<List<Bool>, Int>()
      expect outages[first]
        == shortest_outage(network, network.starting_positions(), target, first, edit known)
      compared += 1
    })
  }

  expect compared >= 200
}

// The dark buildings after each step, added up, and the settings that the steps lead to.
data Modeled { total: List<Int>, settings: List<List<Bool>> }

// Tries every sequence of the steps that are left. Among those with the least total, the next step
// leaves the fewest buildings dark, then the fewest parts dead, and then has the first link.
fn modeled_best(
  network: Network,
  closed: [Bool],
  target: [Bool],
  edit known: Map<List<Bool>, Modeled>,
) -> Modeled {
  if closed == target {
    return Modeled { total: model.count_by_priority(network, []), settings: [] }
  }

  if known.get(closed) is some(best) { return best }

  var choices = List<(List<Int>, List<Int>, Int, Int, List<List<Bool>>)>()
  for position, next in next_settings(network, closed, target) {
    dead = dead_parts(network, next)
    dark = model.count_by_priority(network, dead)
    rest = modeled_best(network, next, target, edit known)
    total = List.filled_by(dark.size, rank => dark[rank] + rest.total[rank])
    choices.push((total, dark, dead.size, position, [next] + rest.settings))
  }

  (total, _, _, _, settings) = choices.min() else panic("some step can always be taken")
  known[copy closed] = Modeled { total, settings }
  Modeled { total, settings }
}

fn settings_after(network: Network, steps: [Step]) -> List<List<Bool>> {
  var closed = network.starting_positions(), settings = List<List<Bool>>()
  for step in steps {
    closed[step.link] = step.closes
    settings.push(closed)
  }

  settings
}

fn expect_best_sequence(network: Network, target: [Bool], steps: [Step]) {
  var known = Map<List<Bool>, Modeled>()
  expect settings_after(network, steps)
    == modeled_best(network, network.starting_positions(), target, edit known).settings
}

test "no sequence of a repair's steps leaves fewer dark, and ties go by the next step" (seed: u32) {
  each_sequence(seed, expect_best_sequence)
}

test "no sequence of the steps to any safe setting leaves fewer dark" (
  seed: u32,
  is_crowded: Bool,
) {
  network = if is_crowded { model.crowded_source(seed) } else { model.small_network(seed) }
  target = model.random_target(network, seed)
  best = steps_to(network, target, 20_000)
  expect not best.stopped_early
  expect_best_sequence(network, target, best.found)
}

test "no sequence of a restoring order's steps leaves fewer dark" (seed: u32) {
  network = model.disturbed(model.small_network(seed), seed)
  drafted = planner.plan_restoring(network, none, 1_000_000).order
  expect_best_sequence(network, drafted.last_stage().closed, drafted.steps)
}

test "each step of the draft is the least harmful one that the outlooks allow" (
  seed: u32,
  is_crowded: Bool,
) {
  network = if is_crowded { model.crowded_source(seed) } else { model.small_network(seed) }
  target = model.random_target(network, seed)
  moves = Moves(network, target)
  var is_done = List.filled(moves.steps.size, false), tried = Map<List<Bool>, Outlook?>()
  for step in greedy.one_at_a_time(network, target) {
    move = next_moves(moves, is_done, edit tried)[0].0
    expect moves.steps[move] == step
    is_done[move] = true
  }

  expect not is_done.has(false)
}

// The dark buildings after each step, added up. Each step has to be allowed.
fn modeled_total(network: Network, target: [Bool], steps: [Step]) -> List<Int> {
  var closed = network.starting_positions(), dead = List<PartId>()
  for next in settings_after(network, steps) {
    expect next_settings(network, closed, target).has(next)
    closed = copy next
    dead += dead_parts(network, closed)
  }

  expect closed == target
  model.count_by_priority(network, dead)
}

test "however little the search tries, it betters or keeps the draft, and says if it stopped" (
  seed: u32,
  is_crowded: Bool,
) {
  network = if is_crowded { model.crowded_source(seed) } else { model.small_network(seed) }
  target = model.random_target(network, seed)
  draft = greedy.one_at_a_time(network, target)
  Best { found: steps, stopped_early } = steps_to(network, target, each(1, 5, 25))
  if not stopped_early { expect_best_sequence(network, target, steps) }
  expect steps == draft
    or modeled_total(network, target, steps) < modeled_total(network, target, draft)
}

// Each hospital can only move to its own East once a clinic and a store have left that for West.
fn crowded_hospitals(count: Int) -> Network {
  var text = "source Old capacity 999\nbus Yard\ncable C from Old to Yard rating 999\n"
  text.add("switch Main on C at Old closed\n")
  for n in 0..count {
    text.add("""
      source East{n} capacity 6
      source West{n} capacity 5
      building Hospital{n} load 6 priority 1
      building Clinic{n} load 2 priority 1
      building Store{n} load 3 priority 3
      switch H{n} between Yard and Hospital{n} closed
      switch Tie{n} between East{n} and Hospital{n} open
      switch In{n} between East{n} and Clinic{n} closed
      switch On{n} between Clinic{n} and Store{n} closed locked
      switch Spare{n} between West{n} and Store{n} open

      """)
  }

  network_file.parse(text)
}

test "in an order of 81 steps, each building is still dark for just one" {
  network = crowded_hospitals(20)
  target = network.links.map(link => link.starts_closed() != link.is_operable())
  var dark = 0
  for closed in settings_after(network, steps_to(network, target, 20_000).found) {
    dark += supply.of(network, closed).dark_buildings(network).size
  }

  expect dark == 3 * 20
}
