// How marking buildings as sensitive changes a whole plan, and how it doesn't.
import ./model
import ./network_file
import ./planner { Plan, plan, plan_for, plan_restoring, plenty }
import ./section
import ./target { expect_no_better_setting }

// Feeding Big from East means moving either A, or both B and C. Returns the ones that are moved.
fn who_is_moved(a: Str, b: Str, c: Str) -> Text {
  network = network_file.parse("""
    source Old capacity 99
    source East capacity 4
    source West capacity 2
    building Big load 2 priority 1 sensitive
    building A load 2 priority {a}
    building B load 1 priority {b}
    building C load 1 priority {c}
    cable Feed from Old to Big rating 99
    switch F1 on Feed at Old closed
    switch F2 on Feed at Big closed
    switch Tie between East and Big open
    switch AE between East and A closed
    switch BE between East and B closed
    switch CE between East and C closed
    switch AW between West and A open
    switch BW between West and B open
    switch CW between West and C open
    """)
  plan_for(network, "Feed").interrupted[1..].map(id => network.parts[id].name).join(", ")
}

test who_is_moved {
  "3", "1", "1"                               => "A"
  "3 sensitive", "1", "1"                     => "B, C"
  "9223372036854775807 sensitive", "1", "1"   => "B, C"
  "3 sensitive", "3 sensitive", "3 sensitive" => "A"
  "2 sensitive", "3 sensitive", "3 sensitive" => "B, C"
  "3 sensitive", "4 sensitive", "1"           => "B, C"
  "3 sensitive", "3 sensitive", "4"           => "A"  // The others break a tie.
}

// Calls `check` with a marked network and its plan, and with the plan that it gets without marks.
// It covers each repair of some random networks, and a return to normal from far away.
fn each_marked_order(seed: u32, effort: Effort, check: fn(Network, Plan, Plan)) {
  for usual in model.networks(seed) {
    network = model.with_marks(usual, seed)
    for cable in network.parts_where(part => part.is_cable()) {
      unmarked = plan(usual, cable, effort) catch section.TiedToSource(_) { continue }
      check(network, plan(network, cable, effort), unmarked)
    }

    moved = model.disturbed(usual, seed)
    marked = model.with_marks(moved, seed)
    check(marked, plan_restoring(marked, none, effort), plan_restoring(moved, none, effort))
  }
}

test "with sensitive buildings too, no order is better unless the plan says that it stopped" (
  seed: u32,
) {
  effort = each(1, 3, 10, 30, plenty)
  each_marked_order(seed, effort, (network, drafted, _) => {
    if effort == plenty or not drafted.stopped_early { expect_no_better_setting(network, drafted) }
  })
}

// A run of the test above meets only a few of these.
test "no order is better, in a hundred where the marks change who is interrupted" {
  set_time_limit(120s)
  var compared = 0
  for seed in 0..1500 {
    usual = model.crowded_source(u32(seed))
    network = model.with_marks(usual, u32(seed))
    drafted = plan_for(network, "C")
    if drafted.interrupted == plan_for(usual, "C").interrupted { continue }
    expect_no_better_setting(network, drafted)
    compared += 1
  }

  expect compared >= 100
}

test "marks leave no other building dark, and no more switches off normal, at any effort" (
  seed: u32,
) {
  effort = each(1, 3, 10, 30, plenty)
  each_marked_order(seed, effort, (_, drafted, unmarked) => {
    // A different setting may happen to have room for a building that was given up on.
    expect drafted.left_dark.all(dark => unmarked.left_dark.has(dark))
    expect unmarked.left_dark.all(dark => drafted.left_dark.has(dark) or dark.1 == :gave_up)
    if effort != plenty and drafted.left_dark != unmarked.left_dark { return }

    expect drafted.left_dark == unmarked.left_dark
    if drafted.job is :restore(_) { expect drafted.off_normal.size == unmarked.off_normal.size }
  })
}

test "marks never make an order interrupt more sensitive buildings, at any effort" (seed: u32) {
  each_marked_order(seed, each(1, 3, 10, 30), (network, drafted, unmarked) => {
    if drafted.left_dark != unmarked.left_dark { return }
    expect model.count_interruptions(network, drafted.interrupted)
      <= model.count_interruptions(network, unmarked.interrupted)
  })
}
