import ./network_file
import ./samples { part_named }

fn chain(first: Str, second: Str) -> Network {
  network_file.parse("""
    source S capacity 9
    building A load 1 priority 1
    building B load 1 priority 1
    cable C1 from S to A rating 9
    cable C2 from A to B rating 9
    switch First on C1 at S {first}
    switch Second on C2 at B {second}
    """)
}

test "a section reaches as far as the nearest switches" {
  network = chain("closed", each("closed", "open", "open locked"))
  section = around(network, [part_named(network, "C2")])
  expect section.parts == ["A", "C1", "C2"].map(name => part_named(network, name))
  expect section.isolated(network) == [false, true, true, false]
}

test "a section goes on through a switch that's locked closed" {
  network = chain("closed", "closed locked")
  expect around(network, [part_named(network, "C2")]).parts.has(part_named(network, "B"))
}

test "a section can't hold a source" {
  network = chain("closed locked", "closed")
  expect around(network, [part_named(network, "C2")]) fails TiedToSource { source: 0 }
}

test "a switch across the section is on its boundary, and is listed once" {
  network = network_file.parse("""
    source S capacity 9
    bus A
    bus B
    cable C from A to B rating 9
    switch Main between S and A closed
    switch Across between A and B open
    """)
  expect around(network, [part_named(network, "C")]).boundary == [2, 3]
}
