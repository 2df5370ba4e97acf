// A setting is radial if it has no loop and joins no two sources, though it may be overloaded. The
// searches only ever hold radial settings.
import graph
import ./network { LinkId, Network }
import ./supply { Forest }

// The setting has to be radial.
pub fn trace(network: Network, closed: [Bool]) -> Forest {
  claim result.is_trace_of(network, closed)

  supply.trace(network, closed) catch _ { panic("the setting has no loop or joined sources") }
}

// Adds to a radial setting by closing each of these links in turn, if it would still be radial.
pub fn extended(network: Network, take closed: List<Bool>, links: [LinkId]) -> List<Bool> {
  // With the sources counted as one part, joining two of them is just another loop.
  var joined = graph.UnionFind()
  sources = network.parts_where(part => part.is_source())
  for source in sources { _ = joined.union(source, sources[0]) }
  for id, link in network.links {
    if closed[id] { _ = joined.union(link.a, link.b) }
  }

  for id in links {
    if joined.union(network.links[id].a, network.links[id].b) { closed[id] = true }
  }

  closed
}
