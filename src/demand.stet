// Judges how well a setting of the switches feeds the buildings that are wanted. Other buildings
// count only where no switch could cut them off, so a setting may be unsafe until it's settled.
import ./network { Network, PartId }
import ./supply { Forest }

pub data Assessment {
  forest: Forest,
  is_on_the_way: List<Bool>,  // for each part, whether it's a wanted building or feeds one
  is_needed: List<Bool>,      // for each part, whether it has to be live for the wanted buildings
  dark_roots: List<PartId>,   // of the dead trees that hold a wanted building
  overloaded: List<PartId>,   // those that would still be over if all below them were in limits
  shortfall: Int,             // the kW that are needed and can't be delivered
}

pub fn Assessment.is_met(self) -> Bool { @dark_roots.is_empty() and @overloaded.is_empty() }

// The parts that any answer has to bring power into by a new way, or into something that they feed.
// An overloaded part that feeds no wanted building is only live because no switch can part it from
// one that does. Going round that one would also help, so it takes the overloaded part's place.
pub fn Assessment.starved(self) -> List<PartId> {
  @dark_roots + @overloaded.map(part => @nearest_on_the_way(part))
}

fn Assessment.nearest_on_the_way(self, part: PartId) -> PartId {
  var at = part
  while not @is_on_the_way[at] and @forest.positions[at].feed is some(feed) { at = feed.from }
  at
}

// The setting has to be free of loops and joined sources.
pub fn assess(network: Network, closed: [Bool], is_wanted: [Bool]) -> Assessment {
  forest = trace(network, closed)
  is_on_the_way = parts_on_the_way(forest, is_wanted)
  is_needed = needed_parts(network, forest, is_on_the_way)
  var flows = List.filled(network.parts.size, 0), shortfall = 0
  var dark_roots = List<PartId>(), overloaded = List<PartId>()
  for _, id in reverse forest.order {
    if not is_needed[id] { continue }
    (part, position) = (network.parts[id], forest.positions[id])
    var flow = flows[id] + part.load()
    if position.is_live(network) {
      if part.limit() is some(limit) and flow > limit {
        overloaded.push(id)
        shortfall += flow - limit
        flow = limit
      }
    } else if position.feed is none {
      dark_roots.push(id)
      shortfall += flow
    }

    if position.feed is some(feed) { flows[feed.from] += flow }
  }

  Assessment { forest, is_on_the_way, is_needed, dark_roots, overloaded, shortfall }
}

fn parts_on_the_way(forest: Forest, is_wanted: [Bool]) -> List<Bool> {
  var is_on_the_way = copy is_wanted
  for _, part in reverse forest.order {
    if is_on_the_way[part] and forest.positions[part].feed is some(feed) {
      is_on_the_way[feed.from] = true
    }
  }

  is_on_the_way
}

// The sources, the wanted buildings, the paths to them, and whatever can't be parted from those.
fn needed_parts(network: Network, forest: Forest, is_on_the_way: [Bool]) -> List<Bool> {
  var is_needed = copy is_on_the_way
  for part in forest.order {
    if forest.positions[part].feed is some(feed) {
      if is_needed[feed.from] and not network.links[feed.link].is_operable() {
        is_needed[part] = true
      }
    } else if network.parts[part].is_source() {
      is_needed[part] = true
    }
  }

  is_needed
}

// Turns a setting that meets the demand into a safe one. It feeds the needed parts in the same way
// and no other building, and otherwise differs from `start` as little as it can.
pub fn Assessment.settle(self, network: Network, start: [Bool]) -> List<Bool> {
  require @is_met()

  var closed = List.filled_by(start.size, id => {
    start[id] and not @is_needed[network.links[id].a] and not @is_needed[network.links[id].b]
  })

  for part, position in @forest.positions {
    if @is_needed[part] and position.feed is some(feed) { closed[feed.link] = true }
  }

  // A leftover tree with no building in it does no harm, so it can stay live from one side.
  positions = trace(network, closed).positions
  var must_stay_apart = List.filled(positions.size, false)
  for id, part in network.parts {
    if part.is_building() { must_stay_apart[positions[id].root] = true }
  }

  for id, link in network.links {
    if not start[id] or @is_needed[link.a] == @is_needed[link.b] { continue }
    leftover = positions[if @is_needed[link.a] { link.b } else { link.a }].root
    if not must_stay_apart[leftover] {
      closed[id] = true
      must_stay_apart[leftover] = true
    }
  }

  closed
}

fn trace(network: Network, closed: [Bool]) -> Forest {
  supply.trace(network, closed) catch _ { panic("the setting has no loop or joined sources") }
}
