import ./samples { campus, part_named }
import ./supply

test "a traced supply passes, but not with any one switch moved" {
  network = campus()
  var closed = network.starting_positions()
  positions = supply.of(network, closed).positions
  expect check_feeds(network, closed, positions)

  link = each(0..closed.size)
  closed[link] = not closed[link]
  expect not check_feeds(network, closed, positions)
}

test "a building can't be put down to the wrong source, or be called dark" {
  network = campus()
  closed = network.starting_positions()
  var positions = supply.of(network, closed).positions
  positions[part_named(network, "Labs")].root = part_named(network, each("South", "Labs"))
  expect not check_feeds(network, closed, positions)
}

test "any one wrong load is caught" {
  network = campus()
  closed = network.starting_positions()
  var traced = supply.of(network, closed)
  expect check_supply(network, closed, traced)

  traced.carried[each(0..network.parts.size)] += each(-1, 1)
  expect not check_supply(network, closed, traced)
}
