// Puts the steps in the sequence that leaves the fewest buildings dark, by priority, when those
// that are dark after each step are added up.
//
// It can't get stuck. Opening a switch is always safe, and once every opening is done, each stage
// is a part of the target, which is safe too.
import ./moves { MoveId, Moves, Outlook }
import ./network { LinkId, Network, PartId }
import ./order { Step }
import ./search { Best, Effort }
import ./supply { Supply }
import ./tally { Scale, Tally }

// Moves each switch that differs from `target` once. Both the network as it stands and the target
// have to be safe.
pub fn steps_to(network: Network, target: [Bool], effort: Effort) -> Best<List<Step>> {
  moves = Moves(network, target)
  draft: List<MoveId> = one_at_a_time(network, target)
    .map(step => moves.steps.find(step) else panic("the draft moves the same switches"))
  best = best_sequence(moves, draft, effort)
  sequence = best else improved(moves, draft, effort)
  Best { found: sequence.map(move => moves.steps[move]), stopped_early: best is none }
}

// The dark buildings after each step, added up. Returns none if a step isn't allowed.
fn total_dark(moves: Moves, done_before: [Bool], sequence: [MoveId]) -> Tally? {
  var is_done = copy done_before, total = moves.scale.zero()
  for move in sequence {
    is_done[move] = true
    total = tally.sum(total, (try moves.outlook(is_done)).dark)
  }

  total
}

// The first steps of a sequence. `turns` has the place of each among the steps that could have been
// taken instead, from the least harmful, which is how ties are broken.
data Lead { least_total: Tally, turns: List<Size>, sequence: List<MoveId>, total: Tally }

fn is_more_promising(a: Lead, b: Lead) -> Bool {
  if a.least_total == b.least_total { a.turns < b.turns } else { a.least_total < b.least_total }
}

// An A* search, which returns none if it runs out of effort. It tries each stage once, and an order
// of n steps has 2^n of them. `draft` takes the least harmful step each time, so it wins any tie.
fn best_sequence(moves: Moves, draft: [MoveId], effort: Effort) -> List<MoveId>? {
  start = List.filled(draft.size, false)
  to_beat = total_dark(moves, start, draft) else panic("the draft's steps are allowed")
  least_total = moves.outlook(start)?.least_to_come else panic("the start is safe")
  first = Lead { least_total, turns: [], sequence: [], total: moves.scale.zero() }
  var leads = Heap.of([first], is_more_promising)
  var tried = Map<List<Bool>, Outlook?>(), expanded = Set<List<Bool>>()
  while leads.pop(is_more_promising) is some(lead) and lead.least_total < to_beat {
    if lead.sequence.size == draft.size { return lead.sequence }
    var is_done = copy start
    for move in lead.sequence { is_done[move] = true }
    if expanded.has(is_done) { continue }
    if tried.size >= effort { return none }
    expanded.add(is_done)

    for turn, (move, outlook) in next_moves(moves, is_done, edit tried) {
      total = tally.sum(lead.total, outlook.dark)
      next = Lead {
        least_total: tally.sum(total, outlook.least_to_come),
        turns: lead.turns + [turn],
        sequence: lead.sequence + [move],
        total,
      }

      leads.push(next, is_more_promising)
    }
  }

  copy draft
}

// The steps that are allowed next, from the least harmful.
fn next_moves(
  moves: Moves,
  is_done: [Bool],
  edit tried: Map<List<Bool>, Outlook?>,
) -> List<(MoveId, Outlook)> {
  var allowed = List<(MoveId, Outlook)>()
  for move, done in is_done {
    if done { continue }
    var next = copy is_done
    next[move] = true
    if tried.get_or_insert_by(next, () => moves.outlook(next)) is some(outlook) {
      allowed.push((move, outlook))
    }
  }

  allowed.sorted_by(((_, outlook)) => (outlook.dark, outlook.dead_parts))
}

// Swaps two runs of steps that are next to each other whenever that lowers the total, starting with
// the shortest runs. Each swap that's tried counts toward the effort.
fn improved(moves: Moves, take sequence: List<MoveId>, effort: Effort) -> List<MoveId> {
  var tried = 0, span = 2
  while span <= sequence.size {
    var is_done = List.filled(sequence.size, false), has_swapped = false
    for start in 0..=sequence.size - span {
      edit both = sequence[start..start + span]
      var total = total_dark(moves, is_done, both) else panic("the sequence's steps are allowed")
      for middle in 1..span {
        if tried >= effort { return sequence }
        tried += 1
        swapped = both[middle..] + both[..middle]
        if total_dark(moves, is_done, swapped) is some(less) and less < total {
          for index, move in swapped { both[index] = move }
          total = less
          has_swapped = true
        }
      }

      is_done[both[0]] = true
    }

    span = if has_swapped { 2 } else { span + 1 }
  }

  sequence
}

// How many more are dark after a step, which is negative if it restores some. Compared in this
// order, and less is better. Counting dead parts opens the far end of a cable before the near one,
// since the buildings beyond can then be picked up a step sooner.
type Harm { dark_by_priority: Tally, dead_parts: Int }

Harm is Ordered

// Always takes the step that leaves the least harm.
fn one_at_a_time(network: Network, target: [Bool]) -> List<Step> {
  var closed = network.starting_positions(), steps = List<Step>()
  scale = Scale(network, network.parts_where(part => part.is_building()))
  loop {
    now = supply.of(network, closed) catch _ { panic("only safe steps are taken") }
    var options = List<(Harm, LinkId)>()
    for link, is_closed in closed {
      if is_closed == target[link] { continue }
      if is_closed {
        options.push((harm(network, fed_through(network, now, link), 1, scale), link))
      } else if restored_by(network, closed, now, link, target) is some(restored) {
        options.push((harm(network, restored, -1, scale), link))
      }
    }

    (_, link) = options.min() else return steps
    closed[link] = target[link]
    steps.push(Step { link, closes: target[link] })
  }
}

// The parts that closing this switch would feed. Returns none if it's too early: it would be
// unsafe, or it would feed a part through a switch that has yet to be opened, so that the part
// would lose power again.
fn restored_by(
  network: Network,
  closed: [Bool],
  now: Supply,
  link: LinkId,
  target: [Bool],
) -> List<PartId>? {
  // Most switches wait with both sides live, which shows without tracing the network again.
  ends = [network.links[link].a, network.links[link].b]
  if ends.all(end => now.positions[end].is_live(network)) { return none }

  var next = copy closed
  next[link] = true
  after = supply.of(network, next) catch _ { return none }
  restored = fed_through(network, after, link)
  if restored.any(part => after.positions[part].feed is some(feed) and not target[feed.link]) {
    return none
  }

  if restored.first() is some(nearest) and not is_fed_for_good(after, nearest, target) {
    return none
  }

  restored
}

// The parts that get their power through a link, from the nearest.
fn fed_through(network: Network, supply: Supply, link: LinkId) -> List<PartId> {
  var parts = [network.links[link].a, network.links[link].b].filter(end => {
    supply.positions[end].feed?.link == link and supply.positions[end].is_live(network)
  })

  var visited = 0
  while parts.get(visited) is some(part) {
    visited += 1
    for onward in network.links_at(part) {
      next = network.links[onward].other_end(part)
      if supply.positions[next].feed?.link == onward { parts.push(next) }
    }
  }

  parts
}

fn is_fed_for_good(supply: Supply, part: PartId, target: [Bool]) -> Bool {
  var at = part
  while supply.positions[at].feed is some(feed) {
    if not target[feed.link] { return false }
    at = feed.from
  }

  true
}

// `change` is 1 if the parts lose power, and -1 if they get it back.
fn harm(network: Network, parts: [PartId], change: Int, scale: Scale) -> Harm {
  var dark_by_priority = scale.zero()
  for part in parts {
    if scale.rank(network, part) is some(rank) { dark_by_priority[rank] += change }
  }

  Harm { dark_by_priority, dead_parts: change * parts.size }
}
