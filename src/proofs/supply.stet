// What holds of a forest while it's being traced.
part of supply

// If the link is closed, it's the feed of one of its ends.
spec fn Forest.accounts_for(self, network: Network, closed: [Bool], link: Int) -> Bool {
  0 <= link < min(closed.size, network.links.size)
    and if closed[link] {
      safety.is_fed_through(network, @positions, network.links[link].a, link)
        or safety.is_fed_through(network, @positions, network.links[link].b, link)
    }
}

// The feeds so far are right, and all the links of the first `visited` parts have been followed.
spec fn Forest.is_grown(self, network: Network, closed: [Bool], visited: Int) -> Bool {
  closed.size == network.links.size
    and @positions.size == network.parts.size
    and 0 <= visited <= @order.size
    and @is_in_order()
    and (every part, position in @positions {
      if position.feed is some(feed) {
        not safety.is_source(network, part)
          and safety.is_fed_through(network, @positions, part, feed.link)
          and closed[feed.link]
          and @order.has(part)
      } else {
        position.root == part and position.depth == 0
      }
    })
    and every i in 0..visited {
      every id, link in network.links {
        if link.a == @order[i] or link.b == @order[i] { @accounts_for(network, closed, id) }
      }
    }
}

spec fn Forest.has_one_more_root(self, before: Forest, root: PartId) -> Bool {
  @positions.size == before.positions.size and every part, position in @positions {
    if position.feed is none {
      before.positions[part].feed is none
        and @order.has(part) == (part == root or before.order.has(part))
    }
  }
}
