// Foresees how well the demand would be met after an exchange, which closes a tie between two live
// parts and opens another link on the circuit that it would form. Only the parts on that circuit
// change their feeds, so one walk round it in each direction judges every link that could be
// opened.
//
// This only saves time. It gives the same answers as assessing each of those settings would.
import ./demand { Assessment, Gap }
import ./network { LinkId, Network, PartId }
import ./supply { Inlet }

// What some parts ask for while they're live: the kW that they need, how much of that their limits
// let through, and how many of them are wanted.
data Draw { load: Int = 0, flow: Int = 0, wanted: Int = 0 }

fn Draw.plus(self, other: Draw) -> Draw {
  Draw { load: @load + other.load, flow: @flow + other.flow, wanted: @wanted + other.wanted }
}

fn Draw.minus(self, other: Draw) -> Draw {
  Draw { load: @load - other.load, flow: @flow - other.flow, wanted: @wanted - other.wanted }
}

fn Draw.through(self, limit: Int) -> Draw { Draw { ..self, flow: min(@flow, limit) } }

fn Draw.excess(self) -> Int { @load - @flow }

const unlimited = Int.max_value()

fn limit_of(network: Network, part: PartId) -> Int {
  if network.parts[part].limit() is some(limit) { limit } else { unlimited }
}

// The exchanges that can be made from one setting. Each list has an entry for each part.
pub type Exchanges {
  assessment: read Assessment,
  draws: List<Draw>,   // of the part and all that it feeds, before its own limit
  passed: List<Draw>,  // what that adds to its feeder's draw
  rooms: List<Int>,    // the most that can reach it, once the parts that it doesn't feed are served
  excess: Int,         // the kW by which the live parts fall short
}

pub fn Exchanges.new(network: Network, assessment: Assessment, is_wanted: [Bool]) -> Exchanges {
  forest = assessment.forest
  var draws = List.filled(network.parts.size, Draw {}), passed = copy draws, excess = 0
  for _, id in reverse forest.order {
    load = network.parts[id].load()
    draws[id] = draws[id].plus(Draw { load, flow: load, wanted: if is_wanted[id] { 1 } else { 0 } })
    limited = draws[id].through(limit_of(network, id))
    if forest.positions[id].feed is some(feed) {
      if limited.wanted > 0 or not network.links[feed.link].is_operable() { passed[id] = limited }
      draws[feed.from] = draws[feed.from].plus(passed[id])
    } else if network.parts[id].is_source() {
      passed[id] = limited
      excess += limited.excess()
    }
  }

  var rooms = List.filled_by(network.parts.size, id => limit_of(network, id))
  for id in forest.order {
    feed = forest.positions[id].feed else continue
    left_over = rooms[feed.from] - (draws[feed.from].flow - passed[id].flow)
    rooms[id] = min(rooms[id], max(left_over, 0))
  }

  Exchanges { assessment, draws, passed, rooms, excess }
}

// The gap after closing a tie with nothing opened, if that's plain without assessing it. It's no
// different if the tie only makes a tree live that has no wanted building, such as a spare cable.
pub fn Exchanges.gap_after_closing(self, network: Network, tie: LinkId) -> Gap? {
  ends = [network.links[tie].a, network.links[tie].b].map(end => @assessment.forest.positions[end])
  is_idle = ends.any(end => not end.is_live(network) and @draws[end.root].wanted == 0)
  if is_idle and ends.any(end => end.is_live(network)) { @assessment.gap() } else { none }
}

// A part on a circuit, with the draw of itself and of all that it feeds off the circuit.
data Stop { limit: Int, side: Draw }

// The way up from one end of a tie, and what it draws so far. `next` is none above a source.
data Climb {
  next: PartId?,
  stops: List<Stop> = [],
  is_joint: List<Bool> = [],  // for each stop, whether no switch could part it from the next
  draw: Draw = Draw {},
}

// The gap after opening each link on the forest's path from the part that the tie leads into to its
// other end. Returns none unless both ends are live.
pub fn Exchanges.gaps(self, network: Network, tie: Inlet) -> List<Gap>? {
  outside = network.links[tie.link].other_end(tie.into)
  if not [tie.into, outside].all(end => @assessment.forest.positions[end].is_live(network)) {
    return none
  }

  var near = Climb { next: tie.into }, far = Climb { next: outside }
  while near.next != far.next {
    @climb(network, edit if @depth(near) >= @depth(far) { near } else { far })
  }

  // The circuit leads down from the top to the tie, and up again. Link i comes just before stop i,
  // so opening it leaves i stops to be fed one way round, and the rest the other way.
  top = near.next
  stops = near.stops.reversed() + far.stops
  is_joint = near.is_joint.reversed() + [false] + far.is_joint
  one_way = draws_along(stops, is_joint)
  other_way = draws_along(stops.reversed(), is_joint.reversed())

  // The path goes back round from the tie. It ends at a source, unless the two ends share one.
  count = if top is none { near.stops.size - 1 } else { stops.size }
  before = near.draw.plus(far.draw)
  List.filled_by(count, step => {
    opened = (near.stops.size - 1 - step).floor_mod(is_joint.size)
    @gap_after(top, before, one_way[opened].plus(other_way[stops.size - opened]))
  })
}

fn Exchanges.depth(self, climb: Climb) -> Int {
  if climb.next is some(part) { @assessment.forest.positions[part].depth } else { -1 }
}

fn Exchanges.climb(self, network: Network, edit climb: Climb) {
  part = climb.next else panic("the deeper end hasn't passed its source")
  feed = @assessment.forest.positions[part].feed
  climb.stops.push(Stop { limit: limit_of(network, part), side: @draws[part].minus(climb.draw) })
  climb.is_joint.push(feed is not some(above) or not network.links[above.link].is_operable())
  climb.draw = @passed[part]
  climb.next = feed?.from
}

// For each number of stops from none to all, what a chain of just those would draw.
fn draws_along(stops: [Stop], is_joint: [Bool]) -> List<Draw> {
  var draws: List<Draw> = [Draw {}], total = Draw {}, room = unlimited, is_needed = true
  for index, stop in stops {
    room = min(room, stop.limit)
    served = stop.side.through(room)
    room -= served.flow
    total = total.plus(served)

    // The chain only has to be live as far as its last wanted building, and any joints after that.
    is_needed = stop.side.wanted > 0 or (is_needed and is_joint[index])
    draws.push(if is_needed { total } else { draws[index] })
  }

  draws
}

// The gap once a circuit's draw has changed. It's drawn from `top`, or else from two sources.
fn Exchanges.gap_after(self, top: PartId?, before: Draw, after: Draw) -> Gap {
  growth = match top {
    none => after.excess() - before.excess()
    some(part) if @assessment.is_needed[part] => {
      (draw, room) = (@draws[part], @rooms[part])
      draw.minus(before).plus(after).through(room).excess() - draw.through(room).excess()
    }
    some(_) => 0
  }

  now = @assessment.gap()
  Gap { ..now, shortfall: now.shortfall + growth, is_overloaded: @excess + growth > 0 }
}
