import random
import ./model
import ./network_file
import ./samples { campus_text, part_named }

pub const plenty = 1_000_000

pub fn plan_for(network: Network, cable: Str, effort: Effort = plenty) -> Plan {
  plan(network, part_named(network, cable), effort)
}

test "a building is only dark for a time if it starts and ends with power" {
  network = network_file.parse(campus_text().replace("Gym closed", each("Gym closed", "Gym open")))
  expect plan_for(network, "C2").interrupted
    == ["Hospital", "Labs"].map(name => part_named(network, name))
  expect plan_for(network, "C3").interrupted == [part_named(network, "Labs")]
}

// Calls `check` for each repair of a random network, and then for each order that could follow one
// of those, and so on. Half of the networks are moved far from normal after their first repair.
pub fn each_order(seed: u32, effort: Effort, check: fn(Network, Plan)) {
  var rng = random.new(seed), network = model.small_network(seed)
  for round in 0..3 {
    var outcomes = List<Network>()
    each_repair(network, effort, (before, drafted) => {
      check(before, drafted)
      outcomes.push(drafted.network_after(before))
    })

    network = copy (rng.choice(outcomes) else network)
    if round == 0 and rng.chance(0.5) { network = model.disturbed(network, seed) }
    under_repair = network.parts_where(part => part.is_under_repair)
    for cable in under_repair.map(cable => some(cable)) + [none] {
      locks = cable.map(id => model.crew_locks(network, id)) else []
      drafted = plan_restoring(network, cable, effort) catch StillLocked(locked) {
        expect (some(locked.cable), locked.switches) == (cable, locks)
        continue
      }

      expect locks.is_empty()
      expect drafted.section.cables == under_repair.filter(other => cable != other)
      check(network, drafted)
    }
  }
}

pub fn each_repair(network: Network, effort: Effort, check: fn(Network, Plan)) {
  for cable in network.parts_where(part => part.is_cable() and not part.is_under_repair) {
    drafted = plan(network, cable, effort) catch section.TiedToSource(_) {
      expect model.safe_settings(network, [])
        .all(setting => setting.state.sources[cable] is not none)
      continue
    }

    expect Set.of(drafted.section.cables)
      == Set.of(network.parts_where(part => part.is_under_repair) + [cable])
    check(network, drafted)
  }
}

test "every stage is safe and truly reported, however little the search tries" (seed: u32) {
  each_order(seed, each(1, 5, plenty), (network, drafted) => {
    var closed = network.starting_positions()
    for index, stage in drafted.order.stages {
      if drafted.order.steps.get(index - 1) is some(step) { closed[step.link] = step.closes }
      sources =
        List<Int?>.filled_by(network.parts.size, part => stage.supply.source_of(network, part))
      expect model.state_of(network, closed)
        == model.State { sources, carried: stage.supply.carried }
    }

    expect model.state_of(network, closed) is some(last)
      and drafted.section.cables.all(cable => last.sources[cable] is none)
    expect drafted.section.boundary.all(link => not closed[link])
    expect drafted.section.boundary == model.switches_around(network, drafted.section.cables)
    expect drafted.off_normal == model.off_normal(network, closed)
  })
}

fn expect_no_better_setting(network: Network, drafted: Plan) {
  expect not drafted.stopped_early
  dark = drafted.order.last_stage().supply.dark_buildings(network)
  buildings = network.parts_where(part => part.is_building())
  rivals = model.safe_settings(network, drafted.section.boundary)
    .filter(setting => buildings.filter(id => setting.state.sources[id] is none) == dark)
  cost = (model.count_interruptions(network, drafted.interrupted), drafted.order.steps.size)
  match drafted.job {
    :repair(_) => expect rivals.map(setting => model.cost(network, setting.closed)).min() == cost
    :restore(_) => {
      expect rivals.map(setting => model.restoring_cost(network, setting.closed)).min()
        == (drafted.off_normal.size, cost)
    }
  }
}

test "no order that feeds the same buildings interrupts fewer, or as few in fewer steps" (
  seed: u32,
) {
  each_order(seed, plenty, expect_no_better_setting)
}

// A run of the test above meets only a few of these.
test "no order is better, in hundreds of repairs that drop a building for capacity" {
  set_time_limit(120s)
  var compared = 0
  for seed in 0..3000 {
    each_repair(model.small_network(u32(seed)), plenty, (network, drafted) => {
      if not drafted.left_dark.any(((_, reason)) => reason == :no_capacity) { return }
      expect_no_better_setting(network, drafted)
      compared += 1
    })
  }

  expect compared >= 500
}

test "no order is better, when there's a choice of buildings to move" (seed: u32) {
  network = model.crowded_source(seed)
  drafted = plan_for(network, "C")
  expect_no_better_setting(network, drafted)
  expect drafted.left_dark == shedding.modeled_left_dark(network, drafted.section)
}

test "however little the search tries, no order is better unless the plan says that it stopped" (
  seed: u32,
) {
  effort = each(1, 3, 10, 30)
  for network in model.networks(seed) {
    for cable in network.parts_where(part => part.is_cable()) {
      drafted = plan(network, cable, effort) catch section.TiedToSource(_) { continue }
      if not drafted.stopped_early { expect_no_better_setting(network, drafted) }
    }
  }
}

test "the plan says that the search for a setting stopped, though its sequence is settled" {
  network = network_file.parse("""
    source Old capacity 99
    source East capacity 4
    source West capacity 3
    building Big load 6 priority 4
    building Labs load 3 priority 2
    building Clinic load 2 priority 1
    building Shed load 0 priority 4
    cable C from Old to Big rating 99
    switch C1 on C at Old closed
    switch C2 on C at Big closed
    switch X1 between Big and Labs closed
    switch X2 between East and Clinic closed
    switch X3 between East and Shed closed
    switch T1 between Big and Shed open
    switch T2 between Big and Shed open
    switch T3 between Shed and West open
    switch T4 between Shed and Labs open
    """)
  drafted = plan_for(network, "C", effort: 5)
  target = drafted.order.last_stage().closed
  expect drafted.stopped_early and not sequence.steps_to(network, target, 5).stopped_early
  expect not plan_for(network, "C").stopped_early
}

// First is considered alone, and fits on Small. That's a waste of steps once Second is kept too.
test "the buildings that are kept get the shortest order, and not the one that chose them" {
  network = network_file.parse("""
    source Old capacity 99
    source Small capacity 5
    source Large capacity 10
    building First load 5 priority 1
    building Second load 5 priority 2
    building Big load 50 priority 3
    cable C from Old to Big rating 99
    switch C1 on C at Old closed
    switch C2 on C at Big closed
    switch BigOut between Big and First closed
    switch Between between First and Second closed
    switch T1 between Small and First open
    cable Spare from Large to Second rating 99
    switch T2 on Spare at Large open
    switch T3 on Spare at Second open
    """)
  moved =
    plan_for(network, "C").order.steps.filter_map(step => network.links[step.link].switch?.name)
  expect moved.sorted().join(" ") == "BigOut C1 C2 T2 T3"
}

// Hospital needs all but 1 kW of Spare, so ten huts on Yard are dropped, and Labs is kept.
fn switches_moved_around_a_bus(labs_position: Str) -> Text {
  var text = """
    source Old capacity 99
    source Spare capacity 11
    bus Yard
    building Hospital load 10 priority 1
    building Labs load 1 priority 2
    cable C from Old to Hospital rating 99
    switch C1 on C at Old closed
    switch C2 on C at Hospital closed
    switch Tie between Spare and Hospital open
    switch In between Spare and Yard closed
    switch Out between Yard and Labs {labs_position}
    switch Bypass between Spare and Labs open
    """
  for hut in 0..10 {
    text.add("\nbuilding Hut{hut} load 1 priority 3")
    text.add("\nswitch X{hut} between Yard and Hut{hut} closed")
  }

  network = network_file.parse(text)
  moved =
    plan_for(network, "C").order.steps.filter_map(step => network.links[step.link].switch?.name)
  moved.sorted().join(" ")
}

test "a bus is only bypassed to save steps if that interrupts nobody" {
  expect switches_moved_around_a_bus("closed") == "C1 C2 Tie X0 X1 X2 X3 X4 X5 X6 X7 X8 X9"
  expect switches_moved_around_a_bus("open") == "Bypass C1 C2 In Tie"
}

test "no order is better, when many of the buildings on a bus are dropped" (seed: u32) {
  network = model.crowded_bus(seed)
  expect_no_better_setting(network, plan_for(network, "C"))
}

test "no building loses power twice, and the section is never switched on" (seed: u32) {
  each_order(seed, each(1, plenty), (network, drafted) => {
    for id, part in network.parts {
      var is_live =
        drafted.order.stages.map(stage => stage.supply.source_of(network, id) is not none)
      is_live.dedup()
      if part.is_building() { expect is_live.size <= 2 or is_live == [true, false, true] }
      if drafted.section.parts.has(id) { expect is_live == [true, false] or is_live == [false] }
    }
  })
}

test "however little the search tries, no restoring order is better unless the plan says so" (
  seed: u32,
) {
  effort = each(1, 3, 10, 30, plenty)
  for usual in model.networks(seed) {
    network = model.disturbed(usual, seed)
    drafted = plan_restoring(network, none, effort)
    if effort == plenty or not drafted.stopped_early { expect_no_better_setting(network, drafted) }
  }
}

test "when normal feeds everyone, ending the last repair ends exactly there, at any effort" (
  seed: u32,
) {
  effort = each(1, 2, plenty)
  for usual in model.networks(seed) {
    if not order.starting_stage(usual).supply.dark_buildings(usual).is_empty() { continue }

    var network = copy usual
    for cable in usual.parts_where(part => part.is_cable()).first_items(3) {
      drafted = plan(network, cable, plenty) catch section.TiedToSource(_) { continue }
      network = drafted.network_after(network)
    }

    for cable in network.parts_where(part => part.is_under_repair) {
      network = plan_restoring(network, cable, effort).network_after(network)
    }

    expect network.parts == usual.parts and network.links == usual.links
  }
}

test "a repair is ended exactly when no lock that may be its crew's is left on" (seed: u32) {
  var rng = random.new(seed), network = model.small_network(seed)
  for cable in network.parts_where(part => part.is_cable()).first_items(rng.between(1, 3)) {
    drafted = plan(network, cable, plenty) catch section.TiedToSource(_) { continue }
    network = drafted.network_after(network)
  }

  var links = copy network.links
  for edit link in links {
    if edit link.switch is some(switch) and not switch.starts_closed and rng.chance(0.3) {
      switch.is_locked = true
    }
  }

  network = Network(network.parts, links)
  for cable in network.parts_where(part => part.is_under_repair) {
    locks = model.crew_locks(network, cable)
    if locks.is_empty() {
      expect plan_restoring(network, cable, plenty).job == :restore(cable)
    } else {
      expect plan_restoring(network, cable, plenty) fails StillLocked { cable, switches: locks }
    }
  }
}

test "however many lines a saved file loses, only restoring puts power on its cable" (seed: u32) {
  var rng = random.new(seed), lines = model.small_network_text(seed).lines()
  if each(false, true) { rng.shuffle(edit lines) }
  var text = lines.join("\n")
  cables = network_file.parse(text).parts.filter(part => part.is_cable()).map(part => part.name)
  for name in cables.first_items(3) {
    network = network_file.parse(text)
    drafted = plan_for(network, name) catch section.TiedToSource(_) { continue }
    text = network_file.updated(text, drafted.network_after(network))
    for kept in 0..=text.lines().size {
      cut = network_file.parse(text.lines()[..kept].join("\n")) catch _ { continue }
      if cut.parts.find_where(part => part.name == name) is some(cable) {
        expect_no_power_on(cut, cable)
      }
    }
  }
}

// Tries each order that doesn't restore the cable. Any of them may be refused.
fn expect_no_power_on(network: Network, cable: PartId) {
  others = network.parts_where(part => part.is_cable()).filter(other => other != cable)
  for other in others.map(id => some(id)) + [none] {
    drafted = (if other is some(id) and not network.parts[id].is_under_repair {
      plan(network, id, plenty)
    } else {
      plan_restoring(network, other, plenty)
    }) catch _ {
      continue
    }

    expect not drafted.order.stages.any(stage => model.is_reached(network, stage.closed, cable))
  }
}

// Calls `check` with a marked network and its plan, and with the plan that it gets without marks.
// It covers each repair of some random networks, and a return to normal from far away.
fn each_marked_order(seed: u32, effort: Effort, check: fn(Network, Plan, Plan)) {
  for usual in model.networks(seed) {
    network = model.with_marks(usual, seed)
    for cable in network.parts_where(part => part.is_cable()) {
      unmarked = plan(usual, cable, effort) catch section.TiedToSource(_) { continue }
      check(network, plan(network, cable, effort), unmarked)
    }

    moved = model.disturbed(usual, seed)
    marked = model.with_marks(moved, seed)
    check(marked, plan_restoring(marked, none, effort), plan_restoring(moved, none, effort))
  }
}

test "with sensitive buildings too, no order is better unless the plan says that it stopped" (
  seed: u32,
) {
  effort = each(1, 3, 10, 30, plenty)
  each_marked_order(seed, effort, (network, drafted, _) => {
    if effort == plenty or not drafted.stopped_early { expect_no_better_setting(network, drafted) }
  })
}

test "marks leave no other building dark, and no more switches off normal, at any effort" (
  seed: u32,
) {
  effort = each(1, 3, 10, 30, plenty)
  each_marked_order(seed, effort, (_, drafted, unmarked) => {
    // A different setting may happen to have room for a building that was given up on.
    expect drafted.left_dark.all(dark => unmarked.left_dark.has(dark))
    expect unmarked.left_dark.all(dark => drafted.left_dark.has(dark) or dark.1 == :gave_up)
    if effort != plenty and drafted.left_dark != unmarked.left_dark { return }

    expect drafted.left_dark == unmarked.left_dark
    if drafted.job is :restore(_) { expect drafted.off_normal.size == unmarked.off_normal.size }
  })
}

test "marks never make an order interrupt more sensitive buildings, at any effort" (seed: u32) {
  each_marked_order(seed, each(1, 3, 10, 30), (network, drafted, unmarked) => {
    if drafted.left_dark != unmarked.left_dark { return }
    expect model.count_interruptions(network, drafted.interrupted)
      <= model.count_interruptions(network, unmarked.interrupted)
  })
}

// A run of the tests above meets only a few of these.
test "no order is better, in a hundred where the marks change who is interrupted" {
  set_time_limit(120s)
  var compared = 0
  for seed in 0..1500 {
    usual = model.crowded_source(u32(seed))
    network = model.with_marks(usual, u32(seed))
    drafted = plan_for(network, "C")
    if drafted.interrupted == plan_for(usual, "C").interrupted { continue }
    expect_no_better_setting(network, drafted)
    compared += 1
  }

  expect compared >= 100
}

// Feeding Big from East means moving either A, or both B and C. Returns the ones that are moved.
fn who_is_moved(a: Str, b: Str, c: Str) -> Text {
  network = network_file.parse("""
    source Old capacity 99
    source East capacity 4
    source West capacity 2
    building Big load 2 priority 1 sensitive
    building A load 2 priority {a}
    building B load 1 priority {b}
    building C load 1 priority {c}
    cable Feed from Old to Big rating 99
    switch F1 on Feed at Old closed
    switch F2 on Feed at Big closed
    switch Tie between East and Big open
    switch AE between East and A closed
    switch BE between East and B closed
    switch CE between East and C closed
    switch AW between West and A open
    switch BW between West and B open
    switch CW between West and C open
    """)
  plan_for(network, "Feed").interrupted[1..].map(id => network.parts[id].name).join(", ")
}

test who_is_moved {
  "3", "1", "1"                               => "A"
  "3 sensitive", "1", "1"                     => "B, C"
  "9223372036854775807 sensitive", "1", "1"   => "B, C"
  "3 sensitive", "3 sensitive", "3 sensitive" => "A"
  "2 sensitive", "3 sensitive", "3 sensitive" => "B, C"
  "3 sensitive", "4 sensitive", "1"           => "B, C"
  "3 sensitive", "3 sensitive", "4"           => "A"  // The others break a tie.
}
