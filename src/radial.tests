import ./network_file

test "a link stays open if, after those before it, it would form a loop or join two sources" {
  network = network_file.parse("""
    source North capacity 9
    source South capacity 9
    bus A
    bus B
    switch NorthA between North and A open
    switch SouthB between South and B open
    switch Upper between A and B open
    switch Lower between A and B open
    """)
  start = [true, false, false, false]
  expect extended(network, start, [1, 2, 3]) == [true, true, false, false]
  expect extended(network, start, [3, 2, 1, 0]) == [true, false, false, true]
}
