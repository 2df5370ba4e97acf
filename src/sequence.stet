// Puts the steps in an order that keeps outages short.
//
// It can't get stuck. Opening a switch is always safe, and once every opening is done, each stage
// is a part of the target, which is safe too.
import ./network { LinkId, Network, PartId }
import ./order { Step }
import ./supply { Supply }
import ./tally { Scale, Tally }

// How many more are dark after a step, which is negative if it restores some. Compared in this
// order, and less is better. Counting dead parts opens the far end of a cable before the near one,
// since the buildings beyond can then be picked up a step sooner.
type Harm { dark_by_priority: Tally, dead_parts: Int }

Harm is Ordered

// Moves each switch that differs from `target` once, always taking the step that leaves the least
// harm. Both the network as it stands and the target have to be safe.
pub fn steps_to(network: Network, target: [Bool]) -> List<Step> {
  var closed = network.starting_positions(), steps = List<Step>()
  scale = Scale(network)
  loop {
    now = supply.of(network, closed) catch _ { panic("only safe steps are taken") }
    var options = List<(Harm, LinkId)>()
    for link, is_closed in closed {
      if is_closed == target[link] { continue }
      if is_closed {
        options.push((harm(network, fed_through(network, now, link), 1, scale), link))
      } else if restored_by(network, closed, now, link, target) is some(restored) {
        options.push((harm(network, restored, -1, scale), link))
      }
    }

    (_, link) = options.min() else return steps
    closed[link] = target[link]
    steps.push(Step { link, closes: target[link] })
  }
}

// The parts that closing this switch would feed. Returns none if it's too early: it would be
// unsafe, or it would feed a part through a switch that has yet to be opened, so that the part
// would lose power again.
fn restored_by(
  network: Network,
  closed: [Bool],
  now: Supply,
  link: LinkId,
  target: [Bool],
) -> List<PartId>? {
  // Most switches wait with both sides live, which shows without tracing the network again.
  ends = [network.links[link].a, network.links[link].b]
  if ends.all(end => now.positions[end].is_live(network)) { return none }

  var next = copy closed
  next[link] = true
  after = supply.of(network, next) catch _ { return none }
  restored = fed_through(network, after, link)
  if restored.any(part => after.positions[part].feed is some(feed) and not target[feed.link]) {
    return none
  }

  if restored.first() is some(nearest) and not is_fed_for_good(after, nearest, target) {
    return none
  }

  restored
}

// The parts that get their power through a link, from the nearest.
fn fed_through(network: Network, supply: Supply, link: LinkId) -> List<PartId> {
  var parts = [network.links[link].a, network.links[link].b].filter(end => {
    supply.positions[end].feed?.link == link and supply.positions[end].is_live(network)
  })

  var visited = 0
  while parts.get(visited) is some(part) {
    visited += 1
    for onward in network.links_at(part) {
      next = network.links[onward].other_end(part)
      if supply.positions[next].feed?.link == onward { parts.push(next) }
    }
  }

  parts
}

fn is_fed_for_good(supply: Supply, part: PartId, target: [Bool]) -> Bool {
  var at = part
  while supply.positions[at].feed is some(feed) {
    if not target[feed.link] { return false }
    at = feed.from
  }

  true
}

// `change` is 1 if the parts lose power, and -1 if they get it back.
fn harm(network: Network, parts: [PartId], change: Int, scale: Scale) -> Harm {
  var dark_by_priority = scale.zero()
  for part in parts {
    if scale.rank(network, part) is some(rank) { dark_by_priority[rank] += change }
  }

  Harm { dark_by_priority, dead_parts: change * parts.size }
}
