import ./network_file
import ./samples { campus_without_c2, flags_for }

fn inoperable_links(network: Network) -> List<Bool> {
  network.links.map(link => not link.is_operable())
}

test "the nearest setting is the normal one, if that has no loop" {
  network = network_file.parse(campus_without_c2())
  expect switches_off(network, network.starting_positions()).size == 5
  expect switches_off(network, nearest_setting(network, inoperable_links(network))) == []
}

test "a switch that would join two sources stays open" {
  network = network_file.parse("""
    source North capacity 9
    source South capacity 9
    building Store load 1 priority 1
    switch T1 between North and Store open normally closed
    switch T2 between South and Store {each("closed", "closed locked normally open")}
    """)
  expect nearest_setting(network, inoperable_links(network)) == [false, true]
}

// The switches that are left open when neither hut is wanted, if these ones start open.
fn cuts(open_at_start: Str) -> Text {
  var text = """
    source Main capacity 9
    bus Gate
    bus Yard
    building A load 1 priority 1
    building B load 1 priority 1
    """
  for (name, ends) in [
    ("G", "Main and Gate"),
    ("Y", "Gate and Yard"),
    ("X", "Yard and A"),
    ("Z", "Yard and B"),
  ] {
    position = if open_at_start.contains(name) { "open" } else { "closed" }
    text.add("\nswitch {name} between {ends} {position} normally closed")
  }

  network = network_file.parse(text)
  closed = List.filled(4, true)
  settled =
    settle_near_normal(network, closed, demand.assess(network, closed, flags_for(network, [])))
  switches_off(network, settled).filter_map(id => network.links[id].switch?.name).join(" ")
}

test cuts {
  ""    => "G"
  "Y"   => "Y"  // It's already open, which saves two steps.
  "X Z" => "G"  // Nearness to normal comes before steps.
}
