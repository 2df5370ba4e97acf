// Foresees how well the demand would be met after two kinds of move that a search often tries.
//
// An exchange closes a tie between two live parts, and opens another link on the circuit that it
// would form. Only the parts on that circuit change their feeds, so one walk round it in each
// direction judges every link that could be opened. The other move just closes a tie onto a dead
// tree that has no wanted building, such as a spare cable, which leaves the gap as it is.
//
// This only saves time. It gives the same answers as assessing each of those settings would.
import ./demand { Assessment, Gap }
import ./network { LinkId, Network, PartId }
import ./supply { Forest, Inlet }

// What some parts ask for while they're live: the kW that they need, how much of that their limits
// let through, and how many of them are wanted.
data Draw { load: Int = 0, flow: Int = 0, wanted: Int = 0 }

fn Draw.plus(self, other: Draw) -> Draw {
  Draw { load: @load + other.load, flow: @flow + other.flow, wanted: @wanted + other.wanted }
}

fn Draw.minus(self, other: Draw) -> Draw {
  Draw { load: @load - other.load, flow: @flow - other.flow, wanted: @wanted - other.wanted }
}

fn Draw.through(self, limit: Int) -> Draw { Draw { ..self, flow: min(@flow, limit) } }

fn Draw.excess(self) -> Int { @load - @flow }

const unlimited = Int.max_value()

fn limit_of(network: Network, part: PartId) -> Int {
  if network.parts[part].limit() is some(limit) { limit } else { unlimited }
}

// What it takes to foresee the moves from one setting. Each list has an entry for each part.
pub type Exchanges {
  pub readonly assessment: read Assessment,
  draws: List<Draw>,   // of the part and all that it feeds, before its own limit
  passed: List<Draw>,  // what that adds to its feeder's draw
  rooms: List<Int>,    // the most that can reach it, once the parts that it doesn't feed are served
  excess: Int,         // the kW by which the live parts fall short
}

pub fn Exchanges.new(network: Network, assessment: Assessment, is_wanted: [Bool]) -> Exchanges {
  claim identical(result.assessment.forest, assessment.forest)

  forest = assessment.forest
  var draws = List.filled(network.parts.size, Draw {}), passed = copy draws, excess = 0
  for _, id in reverse forest.order {
    load = network.parts[id].load()
    draws[id] = draws[id].plus(Draw { load, flow: load, wanted: if is_wanted[id] { 1 } else { 0 } })
    limited = draws[id].through(limit_of(network, id))
    if forest.positions[id].feed is some(feed) {
      if limited.wanted > 0 or not network.links[feed.link].is_operable() { passed[id] = limited }
      draws[feed.from] = draws[feed.from].plus(passed[id])
    } else if network.parts[id].is_source() {
      passed[id] = limited
      excess += limited.excess()
    }
  }

  var rooms = List.filled_by(network.parts.size, id => limit_of(network, id))
  for id in forest.order {
    feed = forest.positions[id].feed else continue
    left_over = rooms[feed.from] - (draws[feed.from].flow - passed[id].flow)
    rooms[id] = min(rooms[id], max(left_over, 0))
  }

  Exchanges { assessment, draws, passed, rooms, excess }
}

// The gap after closing a tie with nothing opened. Returns none unless the tie only makes a tree
// live that has no wanted building.
pub fn Exchanges.gap_after_closing(self, network: Network, tie: LinkId) -> Gap? {
  ends = [network.links[tie].a, network.links[tie].b].map(end => @assessment.forest.positions[end])
  is_idle = ends.any(end => not end.is_live(network) and @draws[end.root].wanted == 0)
  if is_idle and ends.any(end => end.is_live(network)) { @assessment.gap() } else { none }
}

// A link on a circuit, in the direction of the power from the tie, and the gap after opening it.
// That's only foreseen if both ends of the tie are live.
pub data Opening { inlet: Inlet, gap: Gap? }

// The openings follow the forest's path from the part that the tie leads into to its other end.
pub data Circuit { tie: Inlet, openings: List<Opening> }

pub spec fn Circuit.path(self) -> [Inlet] { @openings.map(opening => opening.inlet) }

pub spec fn Circuit.follows(self, network: Network, forest: Forest) -> Bool {
  if @tie.link >= network.links.size { return false }
  outside = network.links[@tie.link].other_end(@tie.into)
  if max(@tie.into, outside) >= forest.positions.size { return false }
  root = forest.positions[@tie.into].root
  forest.has_path(@tie.into, @path())
    and supply.part_after(@tie.into, @path(), @openings.size)
      == if root == forest.positions[outside].root { outside } else { root }
}

// The circuit that closing a tie would form.
pub fn Exchanges.circuit(self, network: Network, tie: Inlet) -> Circuit {
  claim result.tie == tie
  claim if @assessment.forest.leads_down() { result.follows(network, @assessment.forest) }

  outside = network.links[tie.link].other_end(tie.into)
  path = @assessment.forest.path_between(tie.into, outside)
  walk = @walk_round(network, tie.into, outside)
  openings = List.filled_by(path.size, step => {
    Opening { inlet: path[step], gap: walk.map(walked => @gap_after_opening(walked, step)) }
  })

  Circuit { tie, openings }
}

// A part on a circuit, with the draw of itself and of all that it feeds off the circuit.
data Stop { limit: Int, side: Draw }

// The way up from one end of a tie, and what it draws so far. `next` is none above a source.
data Climb {
  next: PartId?,
  stops: List<Stop> = [],
  can_be_opened: List<Bool> = [],  // for each stop, whether it's fed by a switch that isn't locked
  draw: Draw = Draw {},
}

// A circuit leads down from its top to the tie, and up again. Link i comes just before stop i, so
// opening it leaves i stops to be fed one way round, and the rest the other way.
data Walk {
  top: PartId?,         // none if the circuit runs between two sources
  tie_at: Int,          // the tie's number among the links
  before: Draw,         // of the whole circuit, as it's fed now
  one_way: List<Draw>,  // for each number of stops
  other_way: List<Draw>,
}

// Returns none unless both ends of the tie are live.
fn Exchanges.walk_round(self, network: Network, inside: PartId, outside: PartId) -> Walk? {
  if not [inside, outside].all(end => @assessment.forest.positions[end].is_live(network)) {
    return none
  }

  var near = Climb { next: inside }, far = Climb { next: outside }
  while near.next != far.next {
    @climb(network, edit if @depth(near) >= @depth(far) { near } else { far })
  }

  stops = near.stops.reversed() + far.stops
  can_be_opened = near.can_be_opened.reversed() + [true] + far.can_be_opened
  Walk {
    top: near.next,
    tie_at: near.stops.size,
    before: near.draw.plus(far.draw),
    one_way: draws_along(stops, can_be_opened),
    other_way: draws_along(stops.reversed(), can_be_opened.reversed()),
  }
}

fn Exchanges.depth(self, climb: Climb) -> Int {
  if climb.next is some(part) { @assessment.forest.positions[part].depth } else { -1 }
}

fn Exchanges.climb(self, network: Network, edit climb: Climb) {
  part = climb.next else panic("the deeper end hasn't passed its source")
  feed = @assessment.forest.positions[part].feed
  climb.stops.push(Stop { limit: limit_of(network, part), side: @draws[part].minus(climb.draw) })
  climb.can_be_opened.push(feed is some(above) and network.links[above.link].is_operable())
  climb.draw = @passed[part]
  climb.next = feed?.from
}

// For each number of stops from none to all, what a chain of just those would draw.
fn draws_along(stops: [Stop], can_be_opened: [Bool]) -> List<Draw> {
  var draws: List<Draw> = [Draw {}], total = Draw {}, room = unlimited, is_needed = true
  for index, stop in stops {
    room = min(room, stop.limit)
    served = stop.side.through(room)
    room -= served.flow
    total = total.plus(served)

    // The chain only has to be live as far as its last wanted building, and on to the next
    // link that can be opened.
    is_needed = stop.side.wanted > 0 or (is_needed and not can_be_opened[index])
    draws.push(if is_needed { total } else { draws[index] })
  }

  draws
}

// The gap after opening the link that's this many steps back round the circuit from the tie.
fn Exchanges.gap_after_opening(self, walk: Walk, steps: Int) -> Gap {
  link_count = walk.one_way.size
  opened = (walk.tie_at - 1 - steps).floor_mod(link_count)
  after = walk.one_way[opened].plus(walk.other_way[link_count - 1 - opened])
  growth = match walk.top {
    none => after.excess() - walk.before.excess()
    some(part) if @assessment.is_needed[part] => {
      (draw, room) = (@draws[part], @rooms[part])
      draw.minus(walk.before).plus(after).through(room).excess() - draw.through(room).excess()
    }
    some(_) => 0
  }

  now = @assessment.gap()
  Gap { ..now, shortfall: now.shortfall + growth, is_overloaded: @excess + growth > 0 }
}
