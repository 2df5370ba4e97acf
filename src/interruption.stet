// Says which buildings a setting interrupts. No step may form a loop or join two sources, so a
// building goes dark if any switch on the way to it is opened, whatever the sequence of the steps.
import ./network { Network, PartId }
import ./supply { Forest, Inlet }
import ./tally { Rank, Scale, Tally }

// The buildings that a search tries not to interrupt, and how they're fed at the start.
pub type Spared { buildings: List<(PartId, Rank)>, forest: Forest, zero: Tally }

pub fn Spared.nobody() -> Spared {
  Spared { buildings: [], forest: Forest { positions: [], order: [] }, zero: [] }
}

// Those of the wanted buildings that have power at `start`.
pub fn Spared.new(network: Network, start: [Bool], is_wanted: [Bool]) -> Spared {
  forest = supply.trace(network, start) catch _ { panic("the start has no loop or joined sources") }
  scale = Scale(network)
  buildings = forest.order
    .filter(part => is_wanted[part] and forest.positions[part].is_live(network))
    .filter_map(part => (part, try scale.rank(network, part)))
  Spared { buildings, forest, zero: scale.zero() }
}

pub fn Spared.interrupted_by(self, closed: [Bool]) -> Tally {
  is_cut_off = @cut_off_by(closed)
  var interrupted = copy @zero
  for (building, rank) in @buildings {
    if is_cut_off[building] { interrupted[rank] += 1 }
  }

  interrupted
}

// The feeds that have to stay as they are, if no more than `most` are to be interrupted.
pub fn Spared.feeds_to_keep(self, closed: [Bool], most: Tally) -> List<Inlet> {
  // Only the first rank that's short of `most` is sure to matter, along with those before it.
  so_far = @interrupted_by(closed)
  var last_rank = 0
  while last_rank < most.size and so_far[last_rank] == most[last_rank] { last_rank += 1 }
  room = if last_rank < most.size { most[last_rank] - so_far[last_rank] } else { 0 }

  is_cut_off = @cut_off_by(closed)
  var weights = List.filled(is_cut_off.size, 0)
  for (building, rank) in @buildings {
    if is_cut_off[building] or rank > last_rank { continue }
    weights[building] = if rank == last_rank { 1 } else { room + 1 }
  }

  at_stake = @forest.carried(part => weights[part])
  @forest.order
    .filter(part => at_stake[part] > room)
    .filter_map(part => Inlet { link: try @forest.positions[part].feed?.link, into: part })
}

// For each part, whether a switch on the way to it has been opened.
fn Spared.cut_off_by(self, closed: [Bool]) -> List<Bool> {
  var is_cut_off = List.filled(@forest.positions.size, false)
  for part in @forest.order {
    if @forest.positions[part].feed is some(feed) {
      is_cut_off[part] = is_cut_off[feed.from] or not closed[feed.link]
    }
  }

  is_cut_off
}
