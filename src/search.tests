import random
import ./model
import ./network_file
import ./samples { after_operating, flags_for }

fn problem_for(network: Network, take is_wanted: List<Bool>) -> Problem {
  is_fixed = network.links.map(link => not link.is_operable())
  Problem { start: network.starting_positions(), is_fixed, is_wanted }
}

// Each source has room for just one building, so feeding A moves B and C along.
const chain = """
  source S1 capacity 10
  source S2 capacity 10
  source S3 capacity 10
  building A load 10 priority 1
  building B load 10 priority 1
  building C load 10 priority 1
  switch A1 between A and S1 open
  switch B1 between B and S1 closed
  switch B2 between B and S2 open
  switch C2 between C and S2 closed
  switch C3 between C and S3 open
  """

test "other buildings are moved to make room" {
  network = network_file.parse(chain)
  expect any_setting(network, problem_for(network, flags_for(network, ["A", "B", "C"])), 100)
    == :found(after_operating(network, ["A1", "B1", "B2", "C2", "C3"]))
}

test "a search that runs out of effort doesn't call its problem impossible" {
  network = network_file.parse(chain)
  expect any_setting(network, problem_for(network, flags_for(network, ["A", "B", "C"])), 2)
    == :gave_up
}

test "a setting is found exactly when the model has one" (seed: u32) {
  network = model.small_network(seed)
  var rng = random.new(seed)
  var problem =
    problem_for(network, network.parts.map(part => part.is_building() and rng.chance(0.8)))
  var kept_open = List<LinkId>()
  for id, link in network.links {
    if not link.is_operable() or not rng.chance(0.3) { continue }
    problem.start[id] = false
    problem.is_fixed[id] = rng.chance(0.3)
    if problem.is_fixed[id] { kept_open.push(id) }
  }

  wanted = List.filled_by(network.parts.size, part => part).filter(part => problem.is_wanted[part])
  answers = model.safe_settings(network, kept_open)
    .filter(setting => wanted.all(part => setting.state.sources[part] is not none))
  match any_setting(network, problem, 1_000_000) {
    :found(closed) => {
      settled =
        demand.assess(network, closed, problem.is_wanted).settle_near(network, problem.start)
      expect answers.any(setting => setting.closed == settled)
    }
    outcome => expect outcome == :impossible and answers.is_empty()
  }
}

test "a long way round is traded for a short one" {
  network = network_file.parse(chain + "\nswitch A3 between A and S3 open")
  problem = problem_for(network, flags_for(network, ["A", "B", "C"]))
  long_way = after_operating(network, ["A1", "B1", "B2", "C2", "C3"])
  expect best_setting(network, problem, long_way, Spared.nobody(), 100)
    == Best { found: after_operating(network, ["A3"]), stopped_early: false }
  expect best_setting(network, problem, long_way, Spared.nobody(), 1)
    == Best { found: long_way, stopped_early: true }
}

// A building on the way can only be dropped by going round it, within the overloaded part itself.
test "a spare link can bypass a building that isn't wanted" {
  network = network_file.parse("""
    source S capacity 10
    bus Yard
    building Lesser load 6 priority 2
    building Wanted load 6 priority 1
    switch Main between S and Yard closed
    switch In between Yard and Lesser closed
    switch Out between Lesser and Wanted closed
    switch Bypass between Yard and Wanted open
    """)
  problem = problem_for(network, flags_for(network, ["Wanted"]))
  :found(closed) = any_setting(network, problem, 100) else panic("there's a way")
  expect demand.assess(network, closed, problem.is_wanted).settle_near(network, problem.start)
    == after_operating(network, ["In", "Out", "Bypass"])
}

test "no setting that feeds the same buildings is nearer to normal, or as near for less" (
  seed: u32,
) {
  usual = each(model.networks(seed))
  network = model.disturbed(usual, seed)
  buildings = network.parts_where(part => part.is_building())
  settings = model.safe_settings(network, [])
  known = settings[seed % settings.size]
  is_wanted = List.filled_by(
    network.parts.size,
    id => buildings.has(id) and known.state.sources[id] is not none,
  )
  var problem = problem_for(network, is_wanted)
  spared = Spared(network, problem.start, is_wanted, :by_priority)
  problem.start = normal.nearest_setting(network, problem.is_fixed)

  best = most_normal_setting(network, problem, known.closed, spared, 1_000_000)
  settled =
    normal.settle_near_normal(network, best.found, demand.assess(network, best.found, is_wanted))
  state = model.state_of(network, settled) else panic("the setting is safe")
  expect not best.stopped_early
    and buildings.all(id => state.sources[id] is not none or not is_wanted[id])

  // It may also feed a building that's on the way to a wanted one, and then has no rivals.
  if buildings.any(id => state.sources[id] is not none and not is_wanted[id]) { return }
  rivals = settings.filter(
    rival => buildings.all(id => (rival.state.sources[id] is not none) == is_wanted[id])
  )
  expect rivals.map(rival => model.restoring_cost(network, rival.closed)).min()
    == model.restoring_cost(network, settled)
}
