// What holds of a forest while it's being traced.
part of supply

// If the link is closed, it's the feed of one of its ends.
spec fn Forest.accounts_for(self, network: Network, closed: [Bool], link: Int) -> Bool {
  0 <= link < min(closed.size, network.links.size)
    and if closed[link] {
      safety.is_fed_through(network, @positions, network.links[link].a, link)
        or safety.is_fed_through(network, @positions, network.links[link].b, link)
    }
}

// The feeds so far are right, and all the links of the first `visited` parts have been followed.
spec fn Forest.is_grown(self, network: Network, closed: [Bool], visited: Int) -> Bool {
  closed.size == network.links.size
    and @positions.size == network.parts.size
    and 0 <= visited <= @order.size
    and @is_in_order()
    and (every part, position in @positions {
      if position.feed is some(feed) {
        not safety.is_source(network, part)
          and safety.is_fed_through(network, @positions, part, feed.link)
          and closed[feed.link]
          and @order.has(part)
      } else {
        position.root == part and position.depth == 0
      }
    })
    and every i in 0..visited {
      every id, link in network.links {
        if link.a == @order[i] or link.b == @order[i] { @accounts_for(network, closed, id) }
      }
    }
}

spec fn Forest.has_one_more_root(self, before: Forest, root: PartId) -> Bool {
  @positions.size == before.positions.size and every part, position in @positions {
    if position.feed is none {
      before.positions[part].feed is none
        and @order.has(part) == (part == root or before.order.has(part))
    }
  }
}

spec fn Forest.climbs(self, from: PartId, up: [Inlet], to: PartId) -> Bool {
  max(from, to) < @positions.size
    and @positions[from].root == @positions[to].root
    and to == part_after(from, up, up.size)
    and every i, step in up { @has_feed(part_after(from, up, i), step.link, step.into) }
}

// `down` is still in reverse order.
spec fn Forest.descends(self, from: PartId, down: [Inlet], to: PartId) -> Bool {
  max(from, to) < @positions.size
    and @positions[from].root == @positions[to].root
    and to == (if down.is_empty() { from } else { down[0].into })
    and every i, step in down {
      @has_feed(step.into, step.link, if i + 1 < down.size { down[i + 1].into } else { from })
    }
}

// The deeper end always moves first, so the two can't pass through the same part before they meet.
spec fn Forest.meet_head_on(
  self,
  from: PartId,
  up: [Inlet],
  down: [Inlet],
  first: PartId,
  last: PartId,
) -> Bool {
  left = part_after(from, up, up.size - 1)
  max(first, last) < @positions.size
    and (up.is_empty() or (left != last and @positions[first].depth + 1 >= @positions[last].depth))
    and if down.last() is some(step) {
      @positions[last].depth >= @positions[first].depth and (up.is_empty() or step.into != left)
    }
}
