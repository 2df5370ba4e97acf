// Puts the steps in the sequence that leaves the fewest buildings dark, by priority, when those
// that are dark after each step are added up.
//
// It can't get stuck. Opening a switch is always safe, and once every opening is done, each stage
// is a part of the target, which is safe too.
import ./greedy
import ./moves { MoveId, Moves, Outlook }
import ./network { Network }
import ./order { Step }
import ./search { Best, Effort }
import ./tally { Tally }

// Moves each switch that differs from `target` once. Both the network as it stands and the target
// have to be safe.
pub fn steps_to(network: Network, target: [Bool], effort: Effort) -> Best<List<Step>> {
  moves = Moves(network, target)
  draft: List<MoveId> = greedy.one_at_a_time(network, target)
    .map(step => moves.steps.find(step) else panic("the draft moves the same switches"))
  best = best_sequence(moves, draft, effort)
  sequence = best else improved(moves, draft, effort)
  Best { found: sequence.map(move => moves.steps[move]), stopped_early: best is none }
}

// The dark buildings after each step, added up. Returns none if a step isn't allowed.
fn total_dark(moves: Moves, done_before: [Bool], sequence: [MoveId]) -> Tally? {
  var is_done = copy done_before, total = moves.scale.zero()
  for move in sequence {
    is_done[move] = true
    total = tally.sum(total, (try moves.outlook(is_done)).harm.dark)
  }

  total
}

// The first steps of a sequence. `turns` has the place of each among the steps that could have been
// taken instead, from the least harmful, which is how ties are broken.
data Lead { least_total: Tally, turns: List<Size>, sequence: List<MoveId>, total: Tally }

fn is_more_promising(a: Lead, b: Lead) -> Bool {
  if a.least_total == b.least_total { a.turns < b.turns } else { a.least_total < b.least_total }
}

// An A* search, which returns none if it runs out of effort. It tries each stage once, and an order
// of n steps has 2^n of them. `draft` takes the least harmful step each time, so it wins any tie.
fn best_sequence(moves: Moves, draft: [MoveId], effort: Effort) -> List<MoveId>? {
  start = List.filled(draft.size, false)
  to_beat = total_dark(moves, start, draft) else panic("the draft's steps are allowed")
  least_total = moves.outlook(start)?.least_to_come else panic("the start is safe")
  first = Lead { least_total, turns: [], sequence: [], total: moves.scale.zero() }
  var leads = Heap.of([first], is_more_promising)
  var tried = Map<List<Bool>, Outlook?>(), expanded = Set<List<Bool>>()
  while leads.pop(is_more_promising) is some(lead) and lead.least_total < to_beat {
    if lead.sequence.size == draft.size { return lead.sequence }
    var is_done = copy start
    for move in lead.sequence { is_done[move] = true }
    if expanded.has(is_done) { continue }
    if tried.size >= effort { return none }
    expanded.add(is_done)

    for turn, (move, outlook) in next_moves(moves, is_done, edit tried) {
      total = tally.sum(lead.total, outlook.harm.dark)
      next = Lead {
        least_total: tally.sum(total, outlook.least_to_come),
        turns: lead.turns + [turn],
        sequence: lead.sequence + [move],
        total,
      }

      leads.push(next, is_more_promising)
    }
  }

  copy draft
}

// The steps that are allowed next, from the least harmful.
fn next_moves(
  moves: Moves,
  is_done: [Bool],
  edit tried: Map<List<Bool>, Outlook?>,
) -> List<(MoveId, Outlook)> {
  var allowed = List<(MoveId, Outlook)>()
  for move, done in is_done {
    if done { continue }
    var next = copy is_done
    next[move] = true
    if tried.get_or_insert_by(next, () => moves.outlook(next)) is some(outlook) {
      allowed.push((move, outlook))
    }
  }

  allowed.sorted_by(((_, outlook)) => outlook.harm)
}

// Swaps two runs of steps that are next to each other whenever that lowers the total, starting with
// the shortest runs. Each swap that's tried counts toward the effort.
fn improved(moves: Moves, take sequence: List<MoveId>, effort: Effort) -> List<MoveId> {
  var tried = 0, span = 2
  while span <= sequence.size {
    var is_done = List.filled(sequence.size, false), has_swapped = false
    for start in 0..=sequence.size - span {
      edit both = sequence[start..start + span]
      var total = total_dark(moves, is_done, both) else panic("the sequence's steps are allowed")
      for middle in 1..span {
        if tried >= effort { return sequence }
        tried += 1
        swapped = both[middle..] + both[..middle]
        if total_dark(moves, is_done, swapped) is some(less) and less < total {
          for index, move in swapped { both[index] = move }
          total = less
          has_swapped = true
        }
      }

      is_done[both[0]] = true
    }

    span = if has_swapped { 2 } else { span + 1 }
  }

  sequence
}
