// Drafts the switching order for a repair.
import graph
import ./demand
import ./network { Network, PartId }
import ./order { Order }
import ./search { Effort, Problem }
import ./section { Section }
import ./sequence
import ./shedding { Reason }
import ./supply

pub data Plan {
  section: Section,
  order: Order,
  left_dark: List<(PartId, Reason)>,  // the buildings that are dark at the end
}

// Fails with the hazard if the network is unsafe as it stands.
pub fn plan(network: Network, section: Section, effort: Effort) -> Plan {
  claim if succeeds { order.is_safe_throughout(network, result.order) }
  claim if succeeds { order.isolates(network, result.order, section) }

  _ = supply.of(network, network.starting_positions())
  problem = problem_for(network, section)
  choice = shedding.choose(network, problem, effort)
  chosen = Problem { ..problem, is_wanted: choice.is_fed }
  nearest = search.nearest_setting(network, chosen, choice.setting, effort)
  target = demand.assess(network, nearest, choice.is_fed).settle(network, problem.start)
  steps = sequence.steps_to(network, target)
  rehearsed = order.rehearse(network, steps, section) catch fault {
    panic("the planned steps failed their rehearsal: {fault}")
  }

  left_dark = rehearsed.last_supply().dark_buildings(network).map(building => {
    reason: Reason = if problem.is_wanted[building] {
      choice.dropped.get(building) else panic("a building that was chosen is fed")
    } else if section.parts.has(building) {
      :in_section
    } else {
      :no_route
    }

    (building, reason)
  })

  Plan { section, order: rehearsed, left_dark }
}

// With the section isolated, feed every building that has a route to a source.
fn problem_for(network: Network, section: Section) -> Problem {
  start = section.isolated(network)
  var is_fixed = network.links.map(link => not link.is_operable())
  for link in section.boundary { is_fixed[link] = true }

  // Opening either end of a cable moves the same loads, so the search only needs one of them.
  for cable in network.parts_where(part => part.is_cable()) {
    [first, second] = network.links_at(cable) else panic("a cable has two ends")
    if is_fixed[first] or is_fixed[second] { continue }
    if start[second] { is_fixed[second] = true } else if start[first] { is_fixed[first] = true }
  }

  routes = graph.Graph.filled_by(network.parts.size, (edges, part) => {
    for link in network.links_at(part) {
      if start[link] or not is_fixed[link] { edges.add(network.links[link].other_end(part)) }
    }
  })

  has_route = routes.descendants(network.parts.map(part => part.is_source()))
  is_wanted =
    List.filled_by(has_route.size, id => has_route[id] and network.parts[id].is_building())
  Problem { start, is_fixed, is_wanted }
}
