// Sets up the problems that the searches solve. Here `repair` is the section of all the cables that
// are under repair once the order ends.
import ./network { LinkId, Network, PartId }
import ./normal
import ./order { Order, Stage }
import ./reach
import ./routing { Route, Routing }
import ./safety
import ./search { Problem }
import ./section { Section }
import ./shedding
import ./soundness { closable_links, is_alternative, once_isolated }
import ./supply { Feed }

part proofs/setup

pub spec fn wants_all_with_a_route(network: Network, repair: Section, is_wanted: [Bool]) -> Bool {
  is_wanted.size == network.parts.size and every id, part in network.parts {
    is_wanted[id]
      == (part.kind is :building(_, _)
        and not order.is_isolated(network, closable_links(network, repair), id))
  }
}

// With the section isolated, feed every building that has a route to a source.
pub fn from_start(network: Network, repair: Section) -> Problem {
  claim wants_all_with_a_route(network, repair, result.is_wanted)
  claim result.start == once_isolated(network, repair)
    and covers_alternatives(network, repair, result.start, result.is_fixed)

  start = repair.isolated(network)
  is_fixed = forbidden_links(network, repair)
  usable = List.filled_by(start.size, link => start[link] or not is_fixed[link])
  prove usable == closable_links(network, repair)
  has_route = reach.from_sources(network, usable)
  is_wanted =
    List.filled_by(has_route.size, id => has_route[id] and network.parts[id].is_building())

  proof alternatives_have_routings(network, repair, start, is_fixed)
  Problem { start, is_fixed: with_one_end_fixed(network, start, is_fixed), is_wanted }
}

// Feed the wanted buildings, setting out from as near to normal as the repair and the locks allow.
pub fn from_normal(network: Network, repair: Section, is_wanted: [Bool]) -> Problem {
  is_fixed = forbidden_links(network, repair)
  start = normal.nearest_setting(network, is_fixed)
  Problem { start, is_fixed: with_one_end_fixed(network, start, is_fixed), is_wanted }
}

// For each link, whether no search may move it.
fn forbidden_links(network: Network, repair: Section) -> List<Bool> {
  claim result.size == network.links.size
  claim every id, link in network.links {
    result[id] == (not link.is_operable() or repair.boundary.has(id))
  }

  var is_forbidden = network.links.map(link => not link.is_operable())
  for link in repair.boundary { is_forbidden[link] = true }
  is_forbidden
}

// Opening either end of a cable moves the same loads, so the search only needs one of them. The
// other is fixed closed.
fn with_one_end_fixed(network: Network, start: [Bool], is_forbidden: [Bool]) -> List<Bool> {
  // Fixing a link must never take an alternative away from the search.
  claim every repair: Section {
    if covers_alternatives(network, repair, start, is_forbidden) {
      covers_alternatives(network, repair, start, result)
    }
  }

  var is_fixed = copy is_forbidden
  for cable in network.parts_where(part => part.is_cable()) {
    [first, second] = network.links_at(cable) else panic("a cable has two ends")
    if is_fixed[first] or is_fixed[second] or not (start[first] or start[second]) { continue }

    // If both are closed at `start` but one is open in the file, it saves steps to use that one.
    keeps_second = start[second] and (not start[first] or network.links[second].starts_closed())
    (kept_closed, other) = if keeps_second { (second, first) } else { (first, second) }
    prove every repair: Section {
      if covers_alternatives(network, repair, start, is_fixed) {
        covers_alternatives(network, repair, start, is_fixed.with_item_at(kept_closed, true))
      }
    } by {
      one_end_is_enough(network, repair, start, is_fixed, cable, kept_closed, other)
    }

    is_fixed[kept_closed] = true
  }

  is_fixed
}
