import ./samples { after_operating, campus, flags_for, part_named }

test "a wanted building that's dark falls short by the load that it needs" {
  network = campus()
  found = assess(network, after_operating(network, ["L2"]), flags_for(network, ["Hospital", "Gym"]))
  expect found.dark_roots.size == 1 and found.overloaded.is_empty() and found.shortfall == 600
}

test "a building counts if it's wanted, or on the way to one that is" {
  network = campus()
  closed = after_operating(network, ["H1", "B2", "Y1"])
  expect assess(network, closed, flags_for(network, ["Hospital"])).is_met()

  found = assess(network, closed, flags_for(network, ["Hospital", "Gym"]))
  expect found.overloaded == [part_named(network, "C4")] and found.shortfall == 50
}

test "settling cuts off what isn't wanted, and undoes what isn't needed" {
  network = campus()
  closed = after_operating(network, ["H2", "B1", "B2", "Y1", "L2"])
  found = assess(network, closed, flags_for(network, ["Library", "Labs"]))
  expect found.settle_near(network, network.starting_positions())
    == after_operating(network, ["L2", "B1", "B2", "Y1", "Y2"])
}
