import ./samples { after_operating, campus, flags_for, part_named }

test "a part is reached from any of the starts, but not past an open switch" {
  network = campus()
  starts = ["Labs", "Gym"].map(name => part_named(network, name))
  expect from(network, after_operating(network, ["H2", "D1"]), starts)
    == flags_for(network, ["Labs", "C3", "Gym", "Yard", "C5"])
}

test "joined sources are no obstacle" {
  network = campus()
  expect from(network, after_operating(network, ["B2", "Y1"]), [0]).all(is_reached => is_reached)
}
