// Says which buildings a setting interrupts. No step may form a loop or join two sources, so a
// building goes dark if any switch on the way to it is opened, whatever the sequence of the steps.
import ./network { LinkId, Network, PartId }
import ./radial
import ./supply { Forest, Inlet }

// Whose interruptions a search counts. Sensitive buildings are ranked by priority among themselves.
pub type Concern = nobody | by_priority | sensitive_first

// How many of the spared buildings come strictly before one.
type Precedence = Int

// The precedence of each building that's interrupted, negated, from the first. So the lesser list
// has fewer at the first precedence where they differ. A search keeps thousands of these, and a
// tally could be as long as the network is large.
pub type Interrupted = List<Int>

// The buildings that a search tries not to interrupt, and how they're fed at the start.
pub type Spared {
  buildings: List<(Precedence, PartId)>,  // in order of precedence
  forest: Forest,
}

pub fn Spared.nobody() -> Spared {
  Spared { buildings: [], forest: Forest { positions: [], order: [] } }
}

// Those of the wanted buildings that have power at `start`.
pub fn Spared.new(network: Network, start: [Bool], is_wanted: [Bool], concern: Concern) -> Spared {
  if concern is :nobody { return Spared.nobody() }
  forest = radial.trace(network, start)
  keyed = forest.order
    .filter(part => is_wanted[part] and forest.positions[part].is_live(network))
    .filter_map(id => {
      comes_first = concern is :sensitive_first and network.parts[id].is_sensitive
      ((not comes_first, try network.parts[id].priority()), id)
    })
    .sorted()
  buildings = keyed.map(((key, part)) => (keyed.partition_point(((other, _)) => other < key), part))
  Spared { buildings, forest }
}

pub fn Spared.interrupted_by(self, closed: [Bool]) -> Interrupted {
  is_cut_off = @cut_off_by(closed)
  @buildings.filter_map(((precedence, part)) => if is_cut_off[part] { -precedence } else { none })
}

// The sensitive buildings that a setting interrupts, from the most important.
pub fn Spared.sensitive_cut_off(self, network: Network, closed: [Bool]) -> List<PartId> {
  is_cut_off = @cut_off_by(closed)
  @buildings.map(((_, id)) => id).filter(id => is_cut_off[id] and network.parts[id].is_sensitive)
}

// The links on the way to each sensitive building, apart from those that may be moved.
pub fn Spared.sensitive_feeds(self, network: Network, may_move: [PartId]) -> List<LinkId> {
  var weights = List.filled(network.parts.size, 0)
  for (_, part) in @buildings {
    if network.parts[part].is_sensitive and not may_move.has(part) { weights[part] = 1 }
  }

  at_stake = @forest.carried(part => weights[part])
  @forest.order
    .filter(part => at_stake[part] > 0)
    .filter_map(part => @forest.positions[part].feed?.link)
}

// The feeds that have to stay as they are, if no more than `most` are to be interrupted.
pub fn Spared.feeds_to_keep(self, closed: [Bool], most: Interrupted) -> List<Inlet> {
  // There's room for more at the first precedence that's short of `most`, and for none before it.
  so_far = @interrupted_by(closed)
  var same = 0
  while same < min(so_far.size, most.size) and so_far[same] == most[same] { same += 1 }
  short = most.get(same).map(negated => -negated) else Int.max_value()
  room = most[same..].count(negated => -negated == short)

  is_cut_off = @cut_off_by(closed)
  var weights = List.filled(is_cut_off.size, 0)
  for (precedence, part) in @buildings {
    if is_cut_off[part] or precedence > short { continue }
    weights[part] = if precedence == short { 1 } else { room + 1 }
  }

  at_stake = @forest.carried(part => weights[part])
  @forest.order
    .filter(part => at_stake[part] > room)
    .filter_map(part => Inlet { link: try @forest.positions[part].feed?.link, into: part })
}

// For each part, whether a switch on the way to it has been opened.
fn Spared.cut_off_by(self, closed: [Bool]) -> List<Bool> {
  var is_cut_off = List.filled(@forest.positions.size, false)
  for part in @forest.order {
    if @forest.positions[part].feed is some(feed) {
      is_cut_off[part] = is_cut_off[feed.from] or not closed[feed.link]
    }
  }

  is_cut_off
}
