// Says what it means for a demand to be possible, so that "there isn't the capacity" can be proved.
// A routing is the live half of a safe setting. It leaves out the dead parts and their switches.
import ./network { Network }
import ./safety { is_source }
import ./supply { Feed }

// `depth` only has to grow away from the sources, and `carried` may be more than what flows.
pub spec data Route { is_live: Bool, feed: Feed?, depth: Int, carried: Int }

pub spec data Routing { routes: List<Route> }

pub spec fn Routing.is_live(self, part: Int) -> Bool {
  0 <= part < @routes.size and @routes[part].is_live
}

pub spec fn Routing.feeds(self, link: Int, into: Int) -> Bool {
  0 <= into < @routes.size and @routes[into].feed is some(feed) and feed.link == link
}

pub spec fn Routing.carries_power(self, network: Network, link: Int) -> Bool {
  0 <= link < network.links.size
    and (@feeds(link, network.links[link].a) or @feeds(link, network.links[link].b))
}

// What flows from one part straight on into another.
pub spec fn Routing.flow(self, from: Int, to: Int) -> Int {
  if 0 <= to < @routes.size and @routes[to].feed is some(feed) and feed.from == from {
    @routes[to].carried
  } else {
    0
  }
}

pub spec fn Routing.passed_on(self, part: Int) -> Int {
  range_list(0, @routes.size).sum(next => @flow(part, next))
}

// Each live part is a source, or is fed by a neighbor that's live.
pub spec fn Routing.leads_from_sources(self, network: Network) -> Bool {
  @routes.size == network.parts.size and every part, route in @routes {
    route.depth >= 0
      and if route.feed is some(feed) {
        route.is_live
          and not is_source(network, part)
          and @is_live(feed.from)
          and @routes[feed.from].depth < route.depth
          and feed.link < network.links.size
          and safety.joins(network.links[feed.link], feed.from, part)
      } else {
        route.is_live == is_source(network, part)
      }
  }
}

pub spec fn Routing.fits_limits(self, network: Network) -> Bool {
  @routes.size == network.parts.size and every id, part in network.parts {
    carried = @routes[id].carried
    carried >= 0
      and (if part.limit() is some(limit) { carried <= limit })
      and if @routes[id].is_live { carried >= part.load() + @passed_on(id) } else { carried == 0 }
  }
}

// It's safe, and feeds every part that's wanted.
pub spec fn Routing.meets(self, network: Network, is_wanted: [Bool]) -> Bool {
  @leads_from_sources(network)
    and @fits_limits(network)
    and is_wanted.size == network.parts.size
    and every part, wanted in is_wanted {
      if wanted { @is_live(part) }
    }
}

// A closed link that can't be operated takes the power on from either end.
pub spec fn Routing.keeps_joints(self, network: Network, closed: [Bool]) -> Bool {
  closed.size == network.links.size and every id, link in network.links {
    if closed[id] and not link.is_operable() { @is_live(link.a) == @is_live(link.b) }
  }
}

// The fixed links include all that can't be operated, and each carries power just when it's closed
// and has a live end.
pub spec fn Routing.obeys(self, network: Network, closed: [Bool], is_fixed: [Bool]) -> Bool {
  closed.size == network.links.size
    and is_fixed.size == closed.size
    and every id, link in network.links {
      if is_fixed[id] {
        @carries_power(network, id) == (closed[id] and (@is_live(link.a) or @is_live(link.b)))
      } else {
        link.is_operable()
      }
    }
}
