import ./model
import ./network_file
import ./samples { after_operating }

// A ring is fed from one side, and is opened at a different place before it's fed from the other.
test "a loop can't be closed even while it's dead" {
  network = network_file.parse("""
    source Old capacity 9
    source Spare capacity 9
    building A load 1 priority 1
    building B load 1 priority 1
    switch In between Old and A closed
    switch Upper between A and B closed
    switch Lower between A and B open
    switch Tie between Spare and B open
    """)
  moves = Moves(network, after_operating(network, ["In", "Upper", "Lower", "Tie"]))
  expect moves.outlook([true, false, true, false]) is none
  expect moves.outlook([true, true, true, false]) is not none
}

// Otherwise the search could pass over the best sequence, and not say that it had.
test "no step lowers the least total that's to come by more than it leaves dark" (
  seed: u32,
  is_crowded: Bool,
) {
  network = if is_crowded { model.crowded_source(seed) } else { model.small_network(seed) }
  moves = Moves(network, model.random_target(network, seed))
  count = moves.steps.size
  for bits in 0..1 << count {
    is_done = List.filled_by(count, move => (bits >> move) % 2 == 1)
    before = moves.outlook(is_done) else continue
    if not is_done.has(false) { expect before.least_to_come == moves.scale.zero() }
    for move, done in is_done {
      if done { continue }
      var next = copy is_done
      next[move] = true
      after = moves.outlook(next) else continue
      for rank, least in before.least_to_come {
        expect least <= after.harm.dark[rank] + after.least_to_come[rank]
      }
    }
  }
}
