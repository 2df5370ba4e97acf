// A quick way to see that a demand can't be met, which saves the search from trying every setting.
import graph
import ./network { Network }
import ./routing { Routing }
import ./safety

part proofs/capacity

pub spec fn keeps_to(network: Network, routing: Routing, is_usable: [Bool]) -> Bool {
  is_usable.size == network.links.size and every link, usable in is_usable {
    if routing.carries_power(network, link) { usable }
  }
}

// Whether the wanted loads would fit if power could be shared freely among all the usable links, as
// a maximum flow. If they wouldn't, they don't fit any one setting of those links either.
pub fn might_suffice(network: Network, is_usable: [Bool], is_wanted: [Bool]) -> Bool {
  claim if not result {
    every routing: Routing {
      not (routing.meets(network, is_wanted) and keeps_to(network, routing, is_usable))
    }
  }

  var total = 0
  for id, part in network.parts {
    if is_wanted[id] { total += part.load() }
  }

  // No edge has to carry more than the total. If that doesn't fit an edge, the search has to
  // decide.
  unlimited = u32.of(total) else return true

  // Each part is two nodes, and the edge from its inlet to its outlet holds its limit.
  count = network.parts.size
  (grid, consumers) = (2 * count, 2 * count + 1)
  var edges = List<(Int, Int, u32)>()
  for id, part in network.parts {
    edges.push((inlet(id), outlet(id), part.limit() else unlimited))
    if part.is_source() { edges.push((grid, inlet(id), unlimited)) }
    if is_wanted[id] { edges.push((outlet(id), consumers, part.load())) }
  }

  for id, link in network.links {
    if not is_usable[id] { continue }
    edges.push((outlet(link.a), inlet(link.b), unlimited))
    edges.push((outlet(link.b), inlet(link.a), unlimited))
  }

  flows = graph.Network.from_edges(2 * count + 2, edges.map(((from, to, _)) => (from, to)))
    else panic("the edges join parts of the network")
  flow = flows.max_flow(grid, consumers, edges.map(((_, _, limit)) => limit))

  // The flow isn't taken on trust. It points to an area that power can't get into fast enough.
  area = List.filled_by(count, id => not flow.is_source_side[outlet(id)])
  flow.total == total or not is_bottlenecked(network, is_usable, is_wanted, area)
}

// Whether an area's wanted loads add up to more than the limits of all the ways into it.
fn is_bottlenecked(network: Network, is_usable: [Bool], is_wanted: [Bool], area: [Bool]) -> Bool {
  require area.size == network.parts.size, is_wanted.size == network.parts.size
  require is_usable.size == network.links.size
  claim if result {
    every routing: Routing {
      not (routing.meets(network, is_wanted) and keeps_to(network, routing, is_usable))
    }
  }

  var load = 0, room = 0
  for id, part in network.parts {
    invariant load == range_list(0, id).sum(done => load_in(network, is_wanted, area, done))

    if not area[id] { continue }
    if is_wanted[id] { load += part.load() }
    is_entrance = part.is_source()
      or network.links_at(id)
        .any(link => is_usable[link] and not area[network.links[link].other_end(id)])
    prove is_entrance == is_way_in(network, is_usable, area, id)
    if is_entrance { room += part.limit() else return false }
  }

  prove every routing: Routing {
    if routing.meets(network, is_wanted) and keeps_to(network, routing, is_usable) { load <= room }
  } by {
    loads_come_through_the_ways_in(network, is_usable, is_wanted, area, routing)
  }

  load > room
}

fn inlet(part: Int) -> Int { 2 * part }

fn outlet(part: Int) -> Int { 2 * part + 1 }
