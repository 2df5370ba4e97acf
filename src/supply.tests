import random
import ./model
import ./network_file
import ./samples { after_operating, campus, part_named }

test "a part carries all that it feeds" {
  network = campus()
  supply = of(network, after_operating(network, ["H2", "B2", "Y1"]))
  carried = ["North", "C2", "C3", "Spare", "C5", "South"].map(name => {
    supply.carried[part_named(network, name)]
  })

  expect carried == [800, 600, 0, 300, 550, 900]
  expect supply.source_of(network, part_named(network, "C3")) == part_named(network, "South")
}

test "a dark part has no source, and carries nothing" {
  network = campus()
  supply = of(network, after_operating(network, ["L2"]))
  part = part_named(network, each("C2", "Hospital", "C3", "Labs", "Spare"))
  expect supply.source_of(network, part) is none and supply.carried[part] == 0
}

test "two sources can't be joined" {
  network = campus()
  expect of(network, after_operating(network, ["B2", "Y1"])) fails :sources_joined(0, 1)
}

test "a loop is a hazard, even when it's dead" {
  network = network_file.parse("""
    source S capacity 1
    bus A
    bus B
    switch Main between S and A {each("open", "closed")}
    cable First from A to B rating 1
    cable Second from A to B rating 1
    """)
  expect of(network, network.starting_positions()) fails :loop_through([1, 2, 3, 4])
}

test "a limit can be reached, but not passed" {
  capacity = each(9, 10)
  rating = each(9, 10)
  network = network_file.parse("""
    source S capacity {capacity}
    building B load 10 priority 1
    cable C from S to B rating {rating}
    """)
  if capacity == 10 and rating == 10 {
    expect of(network, network.starting_positions()).carried == [10, 10, 10]
  } else {
    expect of(network, network.starting_positions()) fails :overload(_, 10)
  }
}

test "any setting is traced as the model says" (seed: u32) {
  network = model.small_network(seed)
  var rng = random.new(seed)
  for _ in 0..20 {
    closed = network.starting_positions().map(is_closed => is_closed != rng.chance(0.15))
    expected = model.state_of(network, closed)
    supply = of(network, closed) catch _ {
      expect expected is none
      continue
    }

    sources = List<Int?>.filled_by(network.parts.size, part => supply.source_of(network, part))
    expect expected == model.State { sources, carried: supply.carried }
  }
}

test "a path goes up to where two parts meet and down again, or else ends at a root" {
  network = campus()
  forest = trace(network, network.starting_positions())
  (from, to, expected) = each(
    ("Library", "Hospital", "C2 Hospital"),
    ("Hospital", "Library", "C2 Library"),
    ("Library", "Gym", "C1 North"),
    ("Gym", "Gym", ""),
  )
  path = forest.path_between(part_named(network, from), part_named(network, to))
  expect path.map(step => network.parts[step.into].name).join(" ") == expected
}
