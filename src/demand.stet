// Judges how well a setting of the switches feeds the buildings that are wanted. Other buildings
// count only where no switch could cut them off, so a setting may be unsafe until it's settled.
import ./network { Network, PartId }
import ./radial
import ./routing { Routing }
import ./safety
import ./supply { Forest }

part proofs/demand

pub data Assessment {
  forest: Forest,
  is_on_the_way: List<Bool>,  // for each part, whether it's a wanted building or feeds one
  is_needed: List<Bool>,      // for each part, whether it has to be live for the wanted buildings
  dark_roots: List<PartId>,   // of the dead trees that hold a wanted building
  overloaded: List<PartId>,   // those that would still be over if all below them were in limits
  shortfall: Int,             // the kW that are needed and can't be delivered
}

pub fn Assessment.is_met(self) -> Bool { @dark_roots.is_empty() and @overloaded.is_empty() }

// How far a setting is from meeting the demand, which is all that it takes to rank it in a search.
pub data Gap { shortfall: Int, dark_trees: Int, is_overloaded: Bool }

pub fn Gap.is_met(self) -> Bool { @dark_trees == 0 and not @is_overloaded }

pub fn Assessment.gap(self) -> Gap {
  is_overloaded = not @overloaded.is_empty()
  Gap { shortfall: @shortfall, dark_trees: @dark_roots.size, is_overloaded }
}

// An overloaded part that feeds no wanted building is only live because no switch can part it from
// one that does. Going round that one would also help, so it's that one which counts as starved.
pub spec fn Assessment.is_starved(self, top: Int) -> Bool {
  0 <= top < min(@is_on_the_way.size, @forest.positions.size)
    and (@is_on_the_way[top] or @forest.positions[top].feed is none)
    and ((any root in @dark_roots { root == top })
      or any part in @overloaded { @forest.is_below(top, part) })
}

// The routing brings power into `top`, or into a part that it feeds, by a link that's now open.
pub spec fn has_tie_into(routing: Routing, closed: [Bool], forest: Forest, top: Int) -> Bool {
  any part, route in routing.routes {
    forest.is_below(top, part)
      and route.feed is some(feed)
      and feed.link < closed.size
      and not closed[feed.link]
  }
}

pub spec fn Assessment.is_for(self, network: Network, closed: [Bool]) -> Bool {
  @forest.is_trace_of(network, closed)
    and @is_on_the_way.size == network.parts.size
    and (every root in @dark_roots {
      root < network.parts.size and @forest.positions[root].feed is none
    })
}

pub spec fn Assessment.has_ties_in(
  self,
  network: Network,
  closed: [Bool],
  routing: Routing,
) -> Bool {
  every top in 0..network.parts.size {
    if @is_starved(top) { has_tie_into(routing, closed, @forest, top) }
  }
}

// Any routing that meets the demand has a tie into each starved part.
pub spec fn Assessment.demands_ties(
  self,
  network: Network,
  closed: [Bool],
  is_wanted: [Bool],
) -> Bool {
  every routing: Routing {
    if routing.meets(network, is_wanted) and routing.keeps_joints(network, closed) {
      @has_ties_in(network, closed, routing)
    }
  }
}

pub fn Assessment.starved(self) -> List<PartId> {
  proved require @forest.leads_down() and @is_on_the_way.size == @forest.positions.size
  proved require every root in @dark_roots {
    root < @forest.positions.size and @forest.positions[root].feed is none
  }

  claim every top in result { @is_starved(top) }

  var starved = copy @dark_roots
  for part in @overloaded {
    var top = part
    while not @is_on_the_way[top] and @forest.positions[top].feed is some(feed) {
      invariant every above in 0..@forest.positions.size {
        if @forest.is_below(above, top) { @forest.is_below(above, part) }
      }

      top = feed.from
    }

    starved.push(top)
  }

  starved
}

// The setting has to be free of loops and joined sources.
pub fn assess(network: Network, closed: [Bool], is_wanted: [Bool]) -> Assessment {
  require is_wanted.size == network.parts.size
  claim result.is_for(network, closed) and result.demands_ties(network, closed, is_wanted)

  forest = radial.trace(network, closed)
  is_on_the_way = parts_on_the_way(forest, is_wanted)
  is_needed = needed_parts(network, forest, is_on_the_way)
  var flows = List.filled(network.parts.size, 0), shortfall = 0
  var dark_roots = List<PartId>(), overloaded = List<PartId>()
  spec var taken = range_list(0, network.parts.size).map(_ => 0)  // by each part, through its feed
  for index, id in reverse forest.order {
    // This is what `starved_parts_need_ties` needs of the flows.
    invariant are_needed_flows(network, forest, is_needed, flows, taken)
    invariant every waiting in 0..index { taken[forest.order[waiting]] == 0 }

    if not is_needed[id] { continue }
    (part, position) = (network.parts[id], forest.positions[id])
    var flow = flows[id] + part.load()
    if position.is_live(network) {
      if part.limit() is some(limit) and flow > limit {
        overloaded.push(id)
        shortfall += flow - limit
        flow = limit
      }
    } else if position.feed is none {
      dark_roots.push(id)
      shortfall += flow
    }

    if position.feed is some(feed) { flows[feed.from] += flow }
    proof taking_adds_to_one_flow(forest, taken, id, flow)
    spec taken = taken.with_item_at(id, flow)
  }

  assessment = Assessment { forest, is_on_the_way, is_needed, dark_roots, overloaded, shortfall }
  proof starved_parts_need_ties(network, closed, is_wanted, assessment, flows, taken)
  assessment
}

fn parts_on_the_way(forest: Forest, is_wanted: [Bool]) -> List<Bool> {
  claim lead_to_wanted(forest, is_wanted, result)

  var is_on_the_way = copy is_wanted
  for _, part in reverse forest.order {
    if is_on_the_way[part] and forest.positions[part].feed is some(feed) {
      is_on_the_way[feed.from] = true
    }
  }

  is_on_the_way
}

// The sources, the wanted buildings, the paths to them, and whatever can't be parted from those.
fn needed_parts(network: Network, forest: Forest, is_on_the_way: [Bool]) -> List<Bool> {
  claim are_needed(network, forest, is_on_the_way, result)

  var is_needed = copy is_on_the_way
  for part in forest.order {
    if forest.positions[part].feed is some(feed) {
      if is_needed[feed.from] and not network.links[feed.link].is_operable() {
        is_needed[part] = true
      }
    } else if network.parts[part].is_source() {
      is_needed[part] = true
    }
  }

  is_needed
}

// Turns a setting that meets the demand into a safe one. It feeds the needed parts in the same way
// and no other building, and otherwise differs from `start` as little as it can.
pub fn Assessment.settle_near(self, network: Network, start: [Bool]) -> List<Bool> {
  require @is_met()

  var closed = List.filled_by(start.size, id => {
    start[id] and not @is_needed[network.links[id].a] and not @is_needed[network.links[id].b]
  })

  for part, position in @forest.positions {
    if @is_needed[part] and position.feed is some(feed) { closed[feed.link] = true }
  }

  // A leftover tree with no building in it does no harm, so it can stay live from one side.
  positions = radial.trace(network, closed).positions
  var must_stay_apart = List.filled(positions.size, false)
  for id, part in network.parts {
    if part.is_building() { must_stay_apart[positions[id].root] = true }
  }

  for id, link in network.links {
    if not start[id] or @is_needed[link.a] == @is_needed[link.b] { continue }
    leftover = positions[if @is_needed[link.a] { link.b } else { link.a }].root
    if not must_stay_apart[leftover] {
      closed[id] = true
      must_stay_apart[leftover] = true
    }
  }

  closed
}
