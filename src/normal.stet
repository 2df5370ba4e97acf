// Measures settings against the switches' normal positions, for a restoring order.
import ./demand { Assessment }
import ./network { LinkId, Network }
import ./radial

// The switches that a setting has off normal, in the order of their links.
pub fn switches_off(network: Network, closed: [Bool]) -> List<LinkId> {
  claim every id in result { id < network.links.size }
  claim every id, link in network.links {
    result.has(id) == (closed[id] != link.is_normally_closed())
  }

  var off = List<LinkId>()
  for id, link in network.links {
    if closed[id] != link.is_normally_closed() { off.push(id) }
  }

  off
}

// The normal positions, except that the fixed links stay as they start, and that a switch stays
// open if it would form a loop or join two sources. It may be overloaded.
pub fn nearest_setting(network: Network, is_fixed: [Bool]) -> List<Bool> {
  var closed = network.starting_positions(), to_close = List<LinkId>()
  for id, link in network.links {
    if is_fixed[id] { continue }
    if link.is_normally_closed() { to_close.push(id) } else { closed[id] = false }
  }

  radial.extended(network, closed, to_close)
}

// Turns a setting that meets the demand into a safe one, by switching off each building that isn't
// needed. It opens the switches that leave the fewest off normal, and then take the fewest steps.
pub fn settle_near_normal(
  network: Network,
  take closed: List<Bool>,
  met: Assessment,
) -> List<Bool> {
  require met.is_met()

  // For each part, the least price of switching off the buildings below it, if that can be done.
  var price_below = network.parts.map(part => if part.is_building() { none } else { some(0) })
  var is_best_cut = List.filled(network.parts.size, false)
  for _, part in reverse met.forest.order {
    position = met.forest.positions[part]
    if met.is_needed[part] or not position.is_live(network) { continue }
    feed = position.feed else panic("a source is needed")
    var price = price_below[part]
    if price_of_opening(network, feed.link) is some(cut) and cut <= (price else cut) {
      is_best_cut[part] = true
      price = cut
    }

    price_below[feed.from] = if price_below[feed.from] is some(sum) {
      price.map(more => sum + more)
    } else {
      none
    }
  }

  var is_cut_off = copy is_best_cut
  for part in met.forest.order {
    feed = met.forest.positions[part].feed else continue
    if is_cut_off[feed.from] {
      is_cut_off[part] = true
    } else if is_best_cut[part] {
      closed[feed.link] = false
    }
  }

  closed
}

// What it adds to an order to end with this link open and not closed. One switch off normal
// outweighs any number of steps.
fn price_of_opening(network: Network, id: LinkId) -> Int? {
  link = network.links[id]
  if not link.is_operable() { return none }
  off_normal = if link.is_normally_closed() { 1 } else { -1 }
  steps = if link.starts_closed() { 1 } else { -1 }
  off_normal * 2 * network.links.size + steps
}
