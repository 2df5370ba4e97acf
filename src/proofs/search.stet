// Shows that the search loses no answer. For any routing that solves the problem, either some
// answer has been found, or a chain whose rulings are all true of that routing is still waiting.
part of search

spec fn is_among(chain: Chain, decision_count: Int) -> Bool {
  if chain is some(last) { last < decision_count }
}

spec fn Ruling.holds(self, routing: Routing) -> Bool {
  match self {
    :feeds(inlet) => routing.feeds(inlet.link, inlet.into)
    :never_feeds(inlet) => not routing.feeds(inlet.link, inlet.into)
    :opens(link) => every part in 0..routing.routes.size { not routing.feeds(link, part) }
  }
}

spec fn all_hold(decisions: [Decision], chain: Chain, routing: Routing) -> Bool {
  decreases if chain is some(last) { last + 1 } else { 0 }

  last = chain else return true
  last < decisions.size
    and decisions[last].ruling.holds(routing)
    and is_among(decisions[last].earlier, last)
    and all_hold(decisions, decisions[last].earlier, routing)
}

spec fn Search.describes(self, chain: Chain, routing: Routing) -> Bool {
  all_hold(@decisions, chain, routing)
}

spec fn Search.is_waiting(self, chain: Chain) -> Bool {
  not @expanded.has(chain)
    and (any candidate in @by_shortfall.items() { candidate.chain == chain })
    and any candidate in @by_cost.items() { candidate.chain == chain }
}

spec fn Search.leads_to(self, routing: Routing) -> Bool {
  @answer is not none or any chain: Chain { @is_waiting(chain) and @describes(chain, routing) }
}

spec fn Search.builds_on(self, before: Search<A>) -> Bool {
  identical((@network, @problem), (before.network, before.problem))
    and @decisions.size >= before.decisions.size
    and identical(@expanded, before.expanded)
    and (before.answer is none or @answer is not none)
    and (every chain: Chain {
      if before.is_waiting(chain) { @is_waiting(chain) }
    })
    and every routing: Routing {
      every chain: Chain {
        if before.describes(chain, routing) { @describes(chain, routing) }
      }
    }
}

spec fn Branch.describes(self, network: Network, routing: Routing) -> Bool {
  routing.leads_from_sources(network)
    and routing.obeys(network, @closed, @is_fixed)
    and (every into, link in @feeds { routing.feeds(link, into) })
    and every inlet in @refused { not routing.feeds(inlet.link, inlet.into) }
}

spec fn is_tie(network: Network, closed: [Bool], tie: Inlet) -> Bool {
  tie.link < min(closed.size, network.links.size)
    and not closed[tie.link]
    and (tie.into == network.links[tie.link].a or tie.into == network.links[tie.link].b)
}

spec fn Branch.has_listed(
  self,
  network: Network,
  ties: [Inlet],
  link: LinkId,
  into: PartId,
) -> Bool {
  ties.has(Inlet { link, into })
    or (link < @closed.size and @closed[link])
    or every routing: Routing {
      not (@describes(network, routing) and routing.feeds(link, into))
    }
}

proof fn Branch.one_of_the_ties_is_used(
  self,
  network: Network,
  forest: Forest,
  ties: [Inlet],
  top: Int,
) {
  require every id, link in network.links {
    @has_listed(network, ties, id, link.a) and @has_listed(network, ties, id, link.b)
  }

  claim every routing: Routing {
    if @describes(network, routing) and demand.has_tie_into(routing, @closed, forest, top) {
      any tie in ties {
        forest.is_below(top, tie.into) and routing.feeds(tie.link, tie.into)
      }
    }
  }
}

// Its ends are in the same tree, or are both live.
spec fn would_form_a_circuit(network: Network, forest: Forest, link: LinkId) -> Bool {
  if link >= network.links.size or forest.positions.size != network.parts.size { return false }
  first = forest.positions[network.links[link].a].root
  second = forest.positions[network.links[link].b].root
  first == second or (safety.is_source(network, first) and safety.is_source(network, second))
}

// The power from the tie has come this many steps along the path.
spec fn follows_path(routing: Routing, tie: Inlet, path: [Inlet], steps: Int) -> Bool {
  here = supply.part_after(tie.into, path, steps)
  routing.feeds(tie.link, tie.into)
    and here < routing.routes.size
    and routing.routes[here].depth >= routing.routes[tie.into].depth
    and routing.routes[here].feed is some(feed)
    and (steps == 0 or feed.from == supply.part_after(tie.into, path, steps - 1))
}

// Each link that the power from the tie comes to either passes it on or is opened, and it never
// gets to the end of the path.
spec fn Branch.must_break(self, network: Network, tie: Inlet, path: [Inlet]) -> Bool {
  every routing: Routing {
    if @describes(network, routing) {
      (if routing.feeds(tie.link, tie.into) { follows_path(routing, tie, path, 0) })
        and not follows_path(routing, tie, path, path.size)
        and every steps, inlet in path {
          if follows_path(routing, tie, path, steps) {
            if routing.feeds(inlet.link, inlet.into) {
              follows_path(routing, tie, path, steps + 1)
            } else {
              @is_fixed.get(inlet.link) == false and Ruling.opens(inlet.link).holds(routing)
            }
          }
        }
    }
  }
}

// The path ends at a source, which is never fed, or else at the part that feeds the tie.
proof fn circuit_is_broken(network: Network, branch: Branch, forest: Forest, circuit: Circuit) {
  require forest.is_trace_of(network, branch.closed), circuit.follows(network, forest)
  require is_tie(network, branch.closed, circuit.tie)
  require would_form_a_circuit(network, forest, circuit.tie.link)
  claim branch.must_break(network, circuit.tie, circuit.path())
}
