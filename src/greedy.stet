// Drafts a sequence by always taking the step that leaves the least harm.
//
// Moves.outlook also says whether a step is allowed and what it leaves dark, but it judges one
// whole stage at a time, as a search that jumps between stages needs. Here every next step is
// judged from one trace of the present stage, by just what it changes. The draft has no limit on
// its effort, and with an outlook for each choice, 4,000 steps would take minutes and not seconds.
// A test in sequence.tests checks that the two agree.
import ./moves { Harm }
import ./network { LinkId, Network, PartId }
import ./order { Step }
import ./supply { Supply }
import ./tally { Scale }

// Both the network as it stands and the target have to be safe.
pub fn one_at_a_time(network: Network, target: [Bool]) -> List<Step> {
  var closed = network.starting_positions(), steps = List<Step>()
  scale = Scale(network, network.parts_where(part => part.is_building()))
  loop {
    now = supply.of(network, closed) catch _ { panic("only safe steps are taken") }
    var options = List<(Harm, LinkId)>()
    for link, is_closed in closed {
      if is_closed == target[link] { continue }
      if is_closed {
        options.push((added_harm(network, fed_through(network, now, link), 1, scale), link))
      } else if restored_by(network, closed, now, link, target) is some(restored) {
        options.push((added_harm(network, restored, -1, scale), link))
      }
    }

    (_, link) = options.min() else return steps
    closed[link] = target[link]
    steps.push(Step { link, closes: target[link] })
  }
}

// The parts that closing this switch would feed. Returns none if it's too early: it would be
// unsafe, or it would feed a part through a switch that has yet to be opened, so that the part
// would lose power again.
fn restored_by(
  network: Network,
  closed: [Bool],
  now: Supply,
  link: LinkId,
  target: [Bool],
) -> List<PartId>? {
  // Most switches wait with both sides live, which shows without tracing the network again.
  ends = [network.links[link].a, network.links[link].b]
  if ends.all(end => now.positions[end].is_live(network)) { return none }

  var next = copy closed
  next[link] = true
  after = supply.of(network, next) catch _ { return none }
  restored = fed_through(network, after, link)
  if restored.any(part => after.positions[part].feed is some(feed) and not target[feed.link]) {
    return none
  }

  if restored.first() is some(nearest) and not is_fed_for_good(after, nearest, target) {
    return none
  }

  restored
}

// The parts that get their power through a link, from the nearest.
fn fed_through(network: Network, supply: Supply, link: LinkId) -> List<PartId> {
  var parts = [network.links[link].a, network.links[link].b].filter(end => {
    supply.positions[end].feed?.link == link and supply.positions[end].is_live(network)
  })

  var visited = 0
  while parts.get(visited) is some(part) {
    visited += 1
    for onward in network.links_at(part) {
      next = network.links[onward].other_end(part)
      if supply.positions[next].feed?.link == onward { parts.push(next) }
    }
  }

  parts
}

fn is_fed_for_good(supply: Supply, part: PartId, target: [Bool]) -> Bool {
  var at = part
  while supply.positions[at].feed is some(feed) {
    if not target[feed.link] { return false }
    at = feed.from
  }

  true
}

// `change` is 1 if the parts lose power, and -1 if they get it back.
fn added_harm(network: Network, parts: [PartId], change: Int, scale: Scale) -> Harm {
  var dark = scale.zero()
  for part in parts {
    if scale.rank(network, part) is some(rank) { dark[rank] += change }
  }

  Harm { dark, dead_parts: change * parts.size }
}
