// That each plan is safe and truly reported. The other modules' tests of whole plans share these
// helpers.
import random
import ./model
import ./network_file
import ./samples { campus_text, part_named }

pub const plenty = 1_000_000

pub fn plan_for(network: Network, cable: Str, effort: Effort = plenty) -> Plan {
  plan(network, part_named(network, cable), effort)
}

// Calls `check` for each repair of a random network, and then for each order that could follow one
// of those, and so on. Half of the networks are moved far from normal after their first repair.
pub fn each_order(seed: u32, effort: Effort, check: fn(Network, Plan)) {
  var rng = random.new(seed), network = model.small_network(seed)
  for round in 0..3 {
    var outcomes = List<Network>()
    each_repair(network, effort, (before, drafted) => {
      check(before, drafted)
      outcomes.push(drafted.network_after(before))
    })

    network = copy (rng.choice(outcomes) else network)
    if round == 0 and rng.chance(0.5) { network = model.disturbed(network, seed) }
    under_repair = network.parts_where(part => part.is_under_repair)
    for cable in under_repair.map(cable => some(cable)) + [none] {
      locks = cable.map(id => model.crew_locks(network, id)) else []
      drafted = plan_restoring(network, cable, effort) catch StillLocked(locked) {
        expect (some(locked.cable), locked.switches) == (cable, locks)
        continue
      }

      expect locks.is_empty()
      expect drafted.section.cables == under_repair.filter(other => cable != other)
      check(network, drafted)
    }
  }
}

pub fn each_repair(network: Network, effort: Effort, check: fn(Network, Plan)) {
  for cable in network.parts_where(part => part.is_cable() and not part.is_under_repair) {
    drafted = plan(network, cable, effort) catch section.TiedToSource(_) {
      expect model.safe_settings(network, [])
        .all(setting => setting.state.sources[cable] is not none)
      continue
    }

    expect Set.of(drafted.section.cables)
      == Set.of(network.parts_where(part => part.is_under_repair) + [cable])
    check(network, drafted)
  }
}

test "every stage is safe and truly reported, however little the search tries" (seed: u32) {
  each_order(seed, each(1, 5, plenty), (network, drafted) => {
    var closed = network.starting_positions()
    for index, stage in drafted.order.stages {
      if drafted.order.steps.get(index - 1) is some(step) { closed[step.link] = step.closes }
      sources =
        List<Int?>.filled_by(network.parts.size, part => stage.supply.source_of(network, part))
      expect model.state_of(network, closed)
        == model.State { sources, carried: stage.supply.carried }
    }

    expect model.state_of(network, closed) is some(last)
      and drafted.section.cables.all(cable => last.sources[cable] is none)
    expect drafted.section.boundary.all(link => not closed[link])
    expect drafted.section.boundary == model.switches_around(network, drafted.section.cables)
    expect drafted.off_normal == model.off_normal(network, closed)
  })
}

test "no building loses power twice, and the section is never switched on" (seed: u32) {
  each_order(seed, each(1, plenty), (network, drafted) => {
    for id, part in network.parts {
      var is_live =
        drafted.order.stages.map(stage => stage.supply.source_of(network, id) is not none)
      is_live.dedup()
      if part.is_building() { expect is_live.size <= 2 or is_live == [true, false, true] }
      if drafted.section.parts.has(id) { expect is_live == [true, false] or is_live == [false] }
    }
  })
}

test "a building is only dark for a time if it starts and ends with power" {
  network = network_file.parse(campus_text().replace("Gym closed", each("Gym closed", "Gym open")))
  expect plan_for(network, "C2").interrupted
    == ["Hospital", "Labs"].map(name => part_named(network, name))
  expect plan_for(network, "C3").interrupted == [part_named(network, "Labs")]
}

test "a repair is ended exactly when no lock that may be its crew's is left on" (seed: u32) {
  var rng = random.new(seed), network = model.small_network(seed)
  for cable in network.parts_where(part => part.is_cable()).first_items(rng.between(1, 3)) {
    drafted = plan(network, cable, plenty) catch section.TiedToSource(_) { continue }
    network = drafted.network_after(network)
  }

  var links = copy network.links
  for edit link in links {
    if edit link.switch is some(switch) and not switch.starts_closed and rng.chance(0.3) {
      switch.is_locked = true
    }
  }

  network = Network(network.parts, links)
  for cable in network.parts_where(part => part.is_under_repair) {
    locks = model.crew_locks(network, cable)
    if locks.is_empty() {
      expect plan_restoring(network, cable, plenty).job == :restore(cable)
    } else {
      expect plan_restoring(network, cable, plenty) fails StillLocked { cable, switches: locks }
    }
  }
}

test "however many lines a saved file loses, only restoring puts power on its cable" (seed: u32) {
  var rng = random.new(seed), lines = model.small_network_text(seed).lines()
  if each(false, true) { rng.shuffle(edit lines) }
  var text = lines.join("\n")
  cables = network_file.parse(text).parts.filter(part => part.is_cable()).map(part => part.name)
  for name in cables.first_items(3) {
    network = network_file.parse(text)
    drafted = plan_for(network, name) catch section.TiedToSource(_) { continue }
    text = network_file.updated(text, drafted.network_after(network))
    for kept in 0..=text.lines().size {
      cut = network_file.parse(text.lines()[..kept].join("\n")) catch _ { continue }
      if cut.parts.find_where(part => part.name == name) is some(cable) {
        expect_no_power_on(cut, cable)
      }
    }
  }
}

// Tries each order that doesn't restore the cable. Any of them may be refused.
fn expect_no_power_on(network: Network, cable: PartId) {
  others = network.parts_where(part => part.is_cable()).filter(other => other != cable)
  for other in others.map(id => some(id)) + [none] {
    drafted = (if other is some(id) and not network.parts[id].is_under_repair {
      plan(network, id, plenty)
    } else {
      plan_restoring(network, other, plenty)
    }) catch _ {
      continue
    }

    expect not drafted.order.stages.any(stage => model.is_reached(network, stage.closed, cable))
  }
}
