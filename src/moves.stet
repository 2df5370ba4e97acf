// The switches that an order moves, and where things stand once some of them have moved.
//
// The switches that stay closed hold the network together in pieces. A piece loses its old feed
// once and gets its new one once, so a stage can be judged without tracing the whole network.
import graph
import ./network { LinkId, Network, PartId }
import ./order { Step }
import ./radial
import ./supply { Forest }
import ./tally { Rank, Scale, Tally }

// Positions in the `steps` and the `pieces` of Moves.
pub type MoveId = Size
type PieceId = Size

// Of the parts that never lose power, each one on the way to a moving switch is a piece by itself.
// Those are steady, and `room` is what one with a limit can carry for the other pieces.
data Piece { is_steady: Bool, ends_fed: Bool, room: Int?, load: Int = 0, part_count: Int = 0 }

// A switch that moves, in the direction that it carries power while it's closed.
data Hop { move: MoveId, from: PieceId, into: PieceId }

// Each list of feeds leads away from the sources.
pub type Moves {
  pub readonly steps: List<Step>,  // in the order of their links
  ends: List<(PieceId, PieceId)>,  // for each step
  pieces: List<Piece>,
  steady_feeds: List<(PieceId, PieceId)>,
  old_feeds: List<Hop>,
  new_feeds: List<Hop>,
  buildings: List<(PieceId, Rank)>,  // those that aren't steady
  pub readonly scale: Scale,
}

// What's left without power. Compared in this order, and less is better. Counting dead parts opens
// the far end of a cable before the near one, since the buildings beyond can then be picked up a
// step sooner.
pub data Harm { dark: Tally, dead_parts: Int }

Harm is Ordered

// This leaves out whatever is dead throughout and touches no moving switch.
pub data Outlook {
  harm: Harm,
  least_to_come: Tally,  // the dark buildings after each later step add up to at least this
}

// Both the network as it stands and the target have to be safe.
pub fn Moves.new(network: Network, target: [Bool]) -> Moves {
  start = network.starting_positions()
  unmoved = radial.trace(network, List.filled_by(start.size, link => start[link] and target[link]))
  after = radial.trace(network, target)
  links = List<LinkId>.filled_by(start.size, link => link).filter(id => start[id] != target[id])
  switch_counts =
    unmoved.carried(part => network.links_at(part).count(id => start[id] != target[id]))
  carried = unmoved.carried(part => network.parts[part].load())
  scale = Scale(network, unmoved.order.filter(id => not unmoved.positions[id].is_live(network)))

  var pieces = List<Piece>(), piece_of = Map<PartId, PieceId>()
  var steady_feeds = List<(PieceId, PieceId)>(), buildings = List<(PieceId, Rank)>()
  for id in unmoved.order {
    (part, position) = (network.parts[id], unmoved.positions[id])
    is_steady = position.is_live(network)
    head = if is_steady { id } else { position.root }
    if switch_counts[head] == 0 { continue }
    piece = if id == head { pieces.size } else { piece_of[head] }
    piece_of[id] = piece
    if id == head {
      room = if is_steady { part.limit().map(limit => limit - carried[id]) } else { none }
      pieces.push(Piece { is_steady, ends_fed: after.positions[id].is_live(network), room })
    }

    if not is_steady {
      pieces[piece].load += part.load()
      pieces[piece].part_count += 1
      if scale.rank(network, id) is some(rank) { buildings.push((piece, rank)) }
    } else if position.feed is some(feed) {
      steady_feeds.push((piece_of[feed.from], piece))
    }
  }

  Moves {
    steps: links.map(link => Step { link, closes: target[link] }),
    ends: links.map(id => (piece_of[network.links[id].a], piece_of[network.links[id].b])),
    pieces,
    steady_feeds,
    old_feeds: hops_in(network, radial.trace(network, start), links, piece_of),
    new_feeds: hops_in(network, after, links, piece_of),
    buildings,
    scale,
  }
}

fn hops_in(
  network: Network,
  forest: Forest,
  links: [LinkId],
  piece_of: Map<PartId, PieceId>,
) -> List<Hop> {
  forest.order.filter(part => forest.positions[part].is_live(network)).filter_map(part => {
    feed = try forest.positions[part].feed
    Hop { move: try links.find(feed.link), from: piece_of[feed.from], into: piece_of[part] }
  })
}

// Where a piece gets its power from.
type Power = steady | old_feed | new_feed | dead

// Returns none if the stage is unsafe, or if it feeds a piece that would lose power again.
pub fn Moves.outlook(self, is_done: [Bool]) -> Outlook? {
  var power = @pieces.map(piece => if piece.is_steady { Power.steady } else { Power.dead })
  for hop in @old_feeds {
    if not is_done[hop.move] and power[hop.from] is :steady | :old_feed {
      power[hop.into] = :old_feed
    }
  }

  for hop in @new_feeds {
    if is_done[hop.move] and power[hop.from] is :steady | :new_feed {
      if power[hop.into] is :old_feed { return none }
      power[hop.into] = :new_feed
    }
  }

  if not @keeps_feeds_apart(is_done, power) or not @fits_limits(power) { return none }

  dark_steps = @least_dark_steps(is_done, power)
  var harm = Harm { dark: @scale.zero(), dead_parts: 0 }, least_to_come = @scale.zero()
  for (piece, rank) in @buildings {
    if power[piece] is :dead { harm.dark[rank] += 1 }
    least_to_come[rank] += dark_steps[piece]
  }

  for id, piece in @pieces {
    if power[id] is :dead { harm.dead_parts += piece.part_count }
  }

  Outlook { harm, least_to_come }
}

// No new switch is closed on an old feed, no old one is still closed on a new feed, and the dead
// pieces form no loop.
fn Moves.keeps_feeds_apart(self, is_done: [Bool], power: [Power]) -> Bool {
  var joined = graph.UnionFind()
  for move, (a, b) in @ends {
    closes = @steps[move].closes
    if is_done[move] != closes { continue }
    clash: Power = if closes { :old_feed } else { :new_feed }
    if power[a] == clash or power[b] == clash { return false }
    if power[a] is :dead and not joined.union(a, b) { return false }
  }

  true
}

// Only steady pieces can be overloaded. Any other carries some of what it does at the start, or
// some of what it does at the end.
fn Moves.fits_limits(self, power: [Power]) -> Bool {
  var carried = @pieces.map(piece => piece.load)
  for _, hop in reverse @old_feeds {
    if power[hop.into] is :old_feed { carried[hop.from] += carried[hop.into] }
  }

  for _, hop in reverse @new_feeds {
    if power[hop.into] is :new_feed { carried[hop.from] += carried[hop.into] }
  }

  for _, (from, into) in reverse @steady_feeds { carried[from] += carried[into] }

  for id, piece in @pieces {
    if piece.room is some(room) and carried[id] > room { return false }
  }

  true
}

// For each piece, the fewest of the remaining steps that it can be dead after. The search for a
// sequence relies on this only falling in a step that leaves the piece dead, and then by at most 1.
fn Moves.least_dark_steps(self, is_done: [Bool], power: [Power]) -> List<Int> {
  // These steps can't be taken while the piece has its old feed: opening a switch on the way to it,
  // and closing the new feed of a piece on that way.
  var blocked = List.filled(@pieces.size, 0)

  // These have to be taken before it has its new feed: closing each switch on the way to it, and
  // opening the old feed of each piece on that way.
  var awaited = List.filled(@pieces.size, 0)
  for hop in @old_feeds {
    blocked[hop.into] = blocked[hop.from] + if @pieces[hop.into].ends_fed { 2 } else { 1 }
    if not is_done[hop.move] { awaited[hop.into] = 1 }
  }

  for hop in @new_feeds {
    awaited[hop.into] += awaited[hop.from] + if is_done[hop.move] { 0 } else { 1 }
  }

  remaining = is_done.count(done => not done)
  List.filled_by(@pieces.size, id => match power[id] {
    :steady | :new_feed => 0
    :old_feed => if @pieces[id].ends_fed { 1 } else { blocked[id] }
    :dead => if @pieces[id].ends_fed { awaited[id] - 1 } else { remaining }
  })
}
