// A quick way to see that a demand can't be met, which saves the search from trying every setting.
import graph
import ./network { Network }

// Whether the wanted loads would fit if power could be shared freely among all the usable links, as
// a maximum flow. If they wouldn't, they don't fit any one setting of those links either.
pub fn might_suffice(network: Network, is_usable: [Bool], is_wanted: [Bool]) -> Bool {
  var total = 0
  for id, part in network.parts {
    if is_wanted[id] { total += part.load() }
  }

  // No edge has to carry more than the total. If that doesn't fit an edge, the search has to
  // decide.
  unlimited = u32.of(total) else return true

  // Each part is two nodes, and the edge from its inlet to its outlet holds its limit.
  count = network.parts.size
  (grid, consumers) = (2 * count, 2 * count + 1)
  var edges = List<(Int, Int, u32)>()
  for id, part in network.parts {
    edges.push((inlet(id), outlet(id), part.limit() else unlimited))
    if part.is_source() { edges.push((grid, inlet(id), unlimited)) }
    if is_wanted[id] { edges.push((outlet(id), consumers, part.load())) }
  }

  for id, link in network.links {
    if not is_usable[id] { continue }
    edges.push((outlet(link.a), inlet(link.b), unlimited))
    edges.push((outlet(link.b), inlet(link.a), unlimited))
  }

  flows = graph.Network.from_edges(2 * count + 2, edges.map(((from, to, _)) => (from, to)))
    else panic("the edges join parts of the network")
  flows.max_flow(grid, consumers, edges.map(((_, _, limit)) => limit)).total == total
}

fn inlet(part: Int) -> Int { 2 * part }

fn outlet(part: Int) -> Int { 2 * part + 1 }
