import ./network_file
import ./samples { flags_for }

fn might_feed(load: Int, usable: [Bool]) -> Bool {
  network = network_file.parse("""
    source North capacity 6
    source South capacity 4294967295
    building A load {load} priority 1
    building B load {load} priority 1
    building Unwanted load 99 priority 1
    cable C from South to Unwanted rating 4
    switch S1 between North and A open
    switch S2 between A and B open
    switch S3 between B and Unwanted open
    """)
  might_suffice(network, [true, true] + copy usable, flags_for(network, ["A", "B"]))
}

test might_feed {
  5, [true, true, true]          => true  // No setting does this, since B would need both sources.
  6, [true, true, true]          => false
  3, [true, true, false]         => true
  4, [true, true, false]         => false
  4294967295, [true, true, true] => true  // This is too much to judge.
}

test "an area is only a bottleneck if every way into it has a limit, and they're too small" {
  network = network_file.parse("""
    source S capacity 9
    building A load 5 priority 1
    cable C from S to A rating 4
    """)
  wanted = flags_for(network, ["A"])
  expect is_bottlenecked(network, [true, true], wanted, flags_for(network, ["A", "C"]))
  for area in ["A", "C", "S A C"] {
    names = area.words().list()
    expect not is_bottlenecked(network, [true, true], wanted, flags_for(network, names))
  }
}
