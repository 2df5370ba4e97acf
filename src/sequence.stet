// Puts the steps in an order that keeps outages short.
//
// It can't get stuck. Opening a switch is always safe, and once every opening is done, each stage
// is a part of the target, which is safe too.
import ./network { LinkId, Network, PartId }
import ./order { Step }
import ./supply { Supply }

// Compared in this order, and less is better. Counting dead parts opens the far end of a cable
// before the near one, since the buildings beyond can then be picked up a step sooner.
type Harm { dark_by_priority: List<Int>, dead_parts: Int }

Harm is Ordered

// Moves each switch that differs from `target` once, always taking the step that leaves the least
// harm. Both the network as it stands and the target have to be safe.
pub fn steps_to(network: Network, target: [Bool]) -> List<Step> {
  var closed = network.starting_positions(), steps = List<Step>()
  priorities = priorities_in(network)
  loop {
    now = supply.of(network, closed) catch _ { panic("only safe steps are taken") }
    var options = List<(Harm, LinkId)>()
    for link, is_closed in closed {
      if is_closed != target[link]
          and supply_after(network, closed, now, link, target) is some(after) {
        options.push((harm(network, after, priorities), link))
      }
    }

    (_, link) = options.min() else return steps
    closed[link] = target[link]
    steps.push(Step { link, closes: target[link] })
  }
}

// Returns none if it's too early to move this switch: it would be unsafe, or it would feed a part
// through a switch that has yet to be opened, so that the part would lose power again.
fn supply_after(
  network: Network,
  closed: [Bool],
  now: Supply,
  link: LinkId,
  target: [Bool],
) -> Supply? {
  var next = copy closed
  next[link] = target[link]
  after = supply.of(network, next) catch _ { return none }
  if not target[link] { return after }

  for part, position in after.positions {
    if now.positions[part].is_live(network) or not position.is_live(network) { continue }
    if not is_fed_for_good(after, part, target) { return none }
  }

  after
}

fn is_fed_for_good(supply: Supply, part: PartId, target: [Bool]) -> Bool {
  var at = part
  while supply.positions[at].feed is some(feed) {
    if not target[feed.link] { return false }
    at = feed.from
  }

  true
}

// Each priority that a building has, from the most important.
fn priorities_in(network: Network) -> List<Int> {
  Set.of(network.parts.filter_map(part => part.priority())).keys().sorted()
}

fn harm(network: Network, supply: Supply, priorities: [Int]) -> Harm {
  var total = Harm { dark_by_priority: List.filled(priorities.size, 0), dead_parts: 0 }
  for id, part in network.parts {
    if supply.positions[id].is_live(network) { continue }
    total.dead_parts += 1
    if part.priority() is some(priority) {
      total.dark_by_priority[priorities.partition_point(other => other < priority)] += 1
    }
  }

  total
}
