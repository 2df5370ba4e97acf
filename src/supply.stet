// Works out where the power goes for one setting of the switches. Here and elsewhere, `closed` has
// an entry for each link of the network.
import ./network { LinkId, Network, PartId }
import ./safety

part proofs/supply

// The link that leads one step nearer to the root, and the part that it leads to.
pub data Feed { link: LinkId, from: PartId }

// A link, in the direction that brings power into one of its ends.
pub data Inlet { link: LinkId, into: PartId }

// Closed links group the parts into trees. A live tree's root is its source, and a dead tree's root
// is any of its parts.
pub data Position { root: PartId, depth: Size, feed: Feed? }

pub data Forest {
  positions: List<Position>,  // for each part
  order: List<PartId>,        // every part, with each one after the part that feeds it
}

pub data Supply {
  positions: List<Position>,
  carried: List<Int>,  // the kW that flow through each part, including its own load
}

pub type Hazard =
  | loop_through(parts: List<PartId>)
  | sources_joined(first: PartId, second: PartId)
  | overload(part: PartId, carried: Int)

// Fails if the setting is unsafe.
pub fn of(network: Network, closed: [Bool]) -> Supply {
  forest = trace(network, closed)
  carried = forest.carried(part => {
    if forest.positions[part].is_live(network) { Int(network.parts[part].load()) } else { 0 }
  })

  for id, part in network.parts {
    if part.limit() is some(limit) and carried[id] > limit { fail Hazard.overload(id, carried[id]) }
  }

  Supply { positions: take forest.positions, carried }
}

pub fn Position.is_live(self, network: Network) -> Bool { network.parts[@root].is_source() }

// The source that feeds a part, or none if it's dark.
pub fn Supply.source_of(self, network: Network, part: PartId) -> PartId? {
  claim (result is none) == (network.parts[@positions[part].root].kind is not :source(_))
  claim if result is some(source) { source == @positions[part].root }

  if @positions[part].is_live(network) { @positions[part].root } else { none }
}

pub fn Supply.dark_buildings(self, network: Network) -> List<PartId> {
  claim every id in result { id < network.parts.size }
  claim every id, part in network.parts {
    result.has(id)
      == (part.kind is :building(_, _) and not safety.is_source(network, @positions[id].root))
  }

  network.parts_where(part => part.is_building()).filter(id => @source_of(network, id) is none)
}

// No part comes twice in the order, or before the one that feeds it.
pub spec fn Forest.is_in_order(self) -> Bool {
  every i, part in @order {
    part < @positions.size
      and (every j in 0..i { @order[j] != part })
      and if @positions[part].feed is some(feed) {
        any j in 0..i { @order[j] == feed.from }
      } else {
        @positions[part].depth == 0
      }
  }
}

pub spec fn Forest.is_trace_of(self, network: Network, closed: [Bool]) -> Bool {
  safety.follows_switches(network, closed, @positions)
    and @is_in_order()
    and every part in 0..@positions.size { @order.has(part) }
}

// Fails if the closed links form a loop or join two sources.
pub fn trace(network: Network, closed: [Bool]) -> Forest {
  require closed.size == network.links.size
  claim if succeeds { result.is_trace_of(network, closed) }

  count = network.parts.size
  var forest = Forest {
    positions: List.filled_by(count, part => Position { root: part, depth: 0, feed: none }),
    order: [],
  }

  forest.order.reserve(count)

  for id, part in network.parts {
    invariant every other in 0..count {
      if forest.positions[other].feed is none {
        forest.order.has(other) == (other < id and safety.is_source(network, other))
      }
    }

    if part.is_source() { forest.grow_tree(network, closed, id) }
  }

  for id, part in network.parts {
    invariant every other in 0..count {
      if forest.positions[other].feed is none {
        forest.order.has(other) == (other < id or safety.is_source(network, other))
      }
    }

    if not part.is_source() and forest.positions[id].feed is none {
      forest.grow_tree(network, closed, id)
    }
  }

  forest
}

fn Forest.grow_tree(edit self, network: Network, closed: [Bool], root: PartId) {
  proved require @is_grown(network, closed, @order.size)
  proved require root < @positions.size and not @order.has(root)
  claim if succeeds {
    @is_grown(network, closed, @order.size) and @has_one_more_root(old self, root)
  }

  var visited = @order.size
  @order.push(root)
  while visited < @order.size {
    invariant @is_grown(network, closed, visited) and @has_one_more_root(old self, root)

    invariant every i in visited..@order.size { @positions[@order[i]].root == root }

    part = @order[visited]
    visited += 1
    here = @positions[part]
    for index, link in network.links_at(part) {
      invariant 1 <= visited <= @order.size and @order[visited - 1] == part
      invariant @is_grown(network, closed, visited - 1) and @has_one_more_root(old self, root)
      invariant @positions[part] == here
      invariant every i in visited - 1..@order.size {
        @order[i] == root or @positions[@order[i]].feed is not none
      }

      invariant every i in visited - 1..@order.size { @positions[@order[i]].root == root }
      invariant every done in network.links_at(part)[..index] {
        @accounts_for(network, closed, done)
      }

      if not closed[link] or here.feed?.link == link { continue }
      next = network.links[link].other_end(part)
      if next == root or @positions[next].feed is not none {
        fail Hazard.loop_through(@parts_on_loop(network, link))
      }

      if network.parts[next].is_source() { fail Hazard.sources_joined(root, next) }
      prove not @order.has(next)
      @positions[next] = Position { root, depth: here.depth + 1, feed: Feed { link, from: part } }
      @order.push(next)
    }
  }
}

fn Forest.parts_on_loop(self, network: Network, last_link: LinkId) -> List<PartId> {
  link = network.links[last_link]
  ([link.a] + @path_between(link.a, link.b).map(step => step.into)).sorted()
}

// Where a path is after this many steps.
pub spec fn part_after(from: PartId, path: [Inlet], steps: Int) -> PartId {
  if 0 < steps <= path.size { path[steps - 1].into } else { from }
}

pub spec fn Forest.has_feed(self, part: PartId, link: LinkId, from: PartId) -> Bool {
  part < @positions.size and @positions[part].feed == Feed { link, from }
}

// Each step goes up or down a feed, and none goes straight back.
pub spec fn Forest.has_path(self, from: PartId, path: [Inlet]) -> Bool {
  every i, step in path {
    here = part_after(from, path, i)
    (@has_feed(here, step.link, step.into) or @has_feed(step.into, step.link, here))
      and (i == 0 or step.into != part_after(from, path, i - 1))
  }
}

// The steps that lead from one part to another. If they're in different trees, the path ends at the
// first one's root.
pub fn Forest.path_between(self, from: PartId, to: PartId) -> List<Inlet> {
  require from < @positions.size, to < @positions.size
  claim if @leads_down() {
    @has_path(from, result)
      and part_after(from, result, result.size)
        == if @positions[from].root == @positions[to].root { to } else { @positions[from].root }
  }

  var up = List<Inlet>(), down = List<Inlet>(), first = from, last = to
  while first != last {
    invariant if @leads_down() {
      @climbs(from, up, first)
        and @descends(last, down, to)
        and @meet_head_on(from, up, down, first, last)
    }

    if @positions[first].depth >= @positions[last].depth {
      feed = @positions[first].feed else return up
      up.push(Inlet { link: feed.link, into: feed.from })
      first = feed.from
    } else {
      feed = @positions[last].feed else panic("a part below its root has a feed")
      down.push(Inlet { link: feed.link, into: last })
      last = feed.from
    }
  }

  up + down.reversed()
}

// For each part, the total of `draw` over that part and all that it feeds.
pub fn Forest.carried(self, draw: fn(PartId) -> Int) -> List<Int> {
  var carried = List.filled(@positions.size, 0)
  for _, part in reverse @order {
    carried[part] += draw(part)
    if @positions[part].feed is some(feed) { carried[feed.from] += carried[part] }
  }

  carried
}

pub spec fn Forest.leads_down(self) -> Bool {
  every part, position in @positions {
    if position.feed is some(feed) {
      feed.from < @positions.size
        and @positions[feed.from].depth + 1 == position.depth
        and @positions[feed.from].root == position.root
    } else {
      position.root == part and position.depth == 0
    }
  }
}

// Whether the part is `top`, or is fed through it.
pub spec fn Forest.is_below(self, top: Int, part: Int) -> Bool {
  decreases if 0 <= part < @positions.size { @positions[part].depth } else { 0 }

  0 <= part < @positions.size
    and (part == top
      or (@positions[part].feed is some(feed)
        and feed.from < @positions.size
        and @positions[feed.from].depth < @positions[part].depth
        and @is_below(top, feed.from)))
}

// For each part, whether it's `top` or is fed through it.
pub fn Forest.parts_below(self, top: PartId) -> List<Bool> {
  proved require @is_in_order()
  claim result.size == @positions.size
  claim every part in @order {
    if @is_below(top, part) { result[part] }
  }

  var is_below = List.filled(@positions.size, false)
  for part in @order {
    is_below[part] = part == top or (@positions[part].feed is some(feed) and is_below[feed.from])
  }

  is_below
}

// Whether closing a link between these parts would form a loop or join two sources.
pub fn Forest.is_unsafe_to_join(self, network: Network, a: PartId, b: PartId) -> Bool {
  (first, second) = (@positions[a], @positions[b])
  first.root == second.root or (first.is_live(network) and second.is_live(network))
}
