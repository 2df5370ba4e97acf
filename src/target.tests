// That no other setting would make a better order.
import ./model
import ./network_file
import ./order
import ./planner { Plan, each_order, each_repair, plan, plan_for, plan_restoring, plenty }
import ./section
import ./sequence

pub fn expect_no_better_setting(network: Network, drafted: Plan) {
  expect not drafted.stopped_early
  dark = drafted.order.last_stage().supply.dark_buildings(network)
  buildings = network.parts_where(part => part.is_building())
  rivals = model.safe_settings(network, drafted.section.boundary)
    .filter(setting => buildings.filter(id => setting.state.sources[id] is none) == dark)
  cost = (model.count_interruptions(network, drafted.interrupted), drafted.order.steps.size)
  match drafted.job {
    :repair(_) => expect rivals.map(setting => model.cost(network, setting.closed)).min() == cost
    :restore(_) => {
      expect rivals.map(setting => model.restoring_cost(network, setting.closed)).min()
        == (drafted.off_normal.size, cost)
    }
  }
}

test "no order that feeds the same buildings interrupts fewer, or as few in fewer steps" (
  seed: u32,
) {
  each_order(seed, plenty, expect_no_better_setting)
}

// A run of the test above meets only a few of these.
test "no order is better, in hundreds of repairs that drop a building for capacity" {
  set_time_limit(120s)
  var compared = 0
  for seed in 0..3000 {
    each_repair(model.small_network(u32(seed)), plenty, (network, drafted) => {
      if not drafted.left_dark.any(((_, reason)) => reason == :no_capacity) { return }
      expect_no_better_setting(network, drafted)
      compared += 1
    })
  }

  expect compared >= 500
}

test "no order is better, when there's a choice of buildings to move" (seed: u32) {
  network = model.crowded_source(seed)
  drafted = plan_for(network, "C")
  expect_no_better_setting(network, drafted)
  expect drafted.left_dark == shedding.modeled_left_dark(network, drafted.section)
}

test "no order is better, when many of the buildings on a bus are dropped" (seed: u32) {
  network = model.crowded_bus(seed)
  expect_no_better_setting(network, plan_for(network, "C"))
}

// Hospital needs all but 1 kW of Spare, so ten huts on Yard are dropped, and Labs is kept.
fn switches_moved_around_a_bus(labs_position: Str) -> Text {
  var text = """
    source Old capacity 99
    source Spare capacity 11
    bus Yard
    building Hospital load 10 priority 1
    building Labs load 1 priority 2
    cable C from Old to Hospital rating 99
    switch C1 on C at Old closed
    switch C2 on C at Hospital closed
    switch Tie between Spare and Hospital open
    switch In between Spare and Yard closed
    switch Out between Yard and Labs {labs_position}
    switch Bypass between Spare and Labs open
    """
  for hut in 0..10 {
    text.add("\nbuilding Hut{hut} load 1 priority 3")
    text.add("\nswitch X{hut} between Yard and Hut{hut} closed")
  }

  network = network_file.parse(text)
  moved =
    plan_for(network, "C").order.steps.filter_map(step => network.links[step.link].switch?.name)
  moved.sorted().join(" ")
}

test "a bus is only bypassed to save steps if that interrupts nobody" {
  expect switches_moved_around_a_bus("closed") == "C1 C2 Tie X0 X1 X2 X3 X4 X5 X6 X7 X8 X9"
  expect switches_moved_around_a_bus("open") == "Bypass C1 C2 In Tie"
}

// First is considered alone, and fits on Small. That's a waste of steps once Second is kept too.
test "the buildings that are kept get the shortest order, and not the one that chose them" {
  network = network_file.parse("""
    source Old capacity 99
    source Small capacity 5
    source Large capacity 10
    building First load 5 priority 1
    building Second load 5 priority 2
    building Big load 50 priority 3
    cable C from Old to Big rating 99
    switch C1 on C at Old closed
    switch C2 on C at Big closed
    switch BigOut between Big and First closed
    switch Between between First and Second closed
    switch T1 between Small and First open
    cable Spare from Large to Second rating 99
    switch T2 on Spare at Large open
    switch T3 on Spare at Second open
    """)
  moved =
    plan_for(network, "C").order.steps.filter_map(step => network.links[step.link].switch?.name)
  expect moved.sorted().join(" ") == "BigOut C1 C2 T2 T3"
}

test "however little the search tries, no order is better unless the plan says that it stopped" (
  seed: u32,
) {
  effort = each(1, 3, 10, 30)
  for network in model.networks(seed) {
    for cable in network.parts_where(part => part.is_cable()) {
      drafted = plan(network, cable, effort) catch section.TiedToSource(_) { continue }
      if not drafted.stopped_early { expect_no_better_setting(network, drafted) }
    }
  }
}

test "the plan says that the search for a setting stopped, though its sequence is settled" {
  network = network_file.parse("""
    source Old capacity 99
    source East capacity 4
    source West capacity 3
    building Big load 6 priority 4
    building Labs load 3 priority 2
    building Clinic load 2 priority 1
    building Shed load 0 priority 4
    cable C from Old to Big rating 99
    switch C1 on C at Old closed
    switch C2 on C at Big closed
    switch X1 between Big and Labs closed
    switch X2 between East and Clinic closed
    switch X3 between East and Shed closed
    switch T1 between Big and Shed open
    switch T2 between Big and Shed open
    switch T3 between Shed and West open
    switch T4 between Shed and Labs open
    """)
  drafted = plan_for(network, "C", effort: 5)
  target = drafted.order.last_stage().closed
  expect drafted.stopped_early and not sequence.steps_to(network, target, 5).stopped_early
  expect not plan_for(network, "C").stopped_early
}

test "however little the search tries, no restoring order is better unless the plan says so" (
  seed: u32,
) {
  effort = each(1, 3, 10, 30, plenty)
  for usual in model.networks(seed) {
    network = model.disturbed(usual, seed)
    drafted = plan_restoring(network, none, effort)
    if effort == plenty or not drafted.stopped_early { expect_no_better_setting(network, drafted) }
  }
}

test "when normal feeds everyone, ending the last repair ends exactly there, at any effort" (
  seed: u32,
) {
  effort = each(1, 2, plenty)
  for usual in model.networks(seed) {
    if not order.starting_stage(usual).supply.dark_buildings(usual).is_empty() { continue }

    var network = copy usual
    for cable in usual.parts_where(part => part.is_cable()).first_items(3) {
      drafted = plan(network, cable, plenty) catch section.TiedToSource(_) { continue }
      network = drafted.network_after(network)
    }

    for cable in network.parts_where(part => part.is_under_repair) {
      network = plan_restoring(network, cable, effort).network_after(network)
    }

    expect network.parts == usual.parts and network.links == usual.links
  }
}
