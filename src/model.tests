// A slow and plain model of the spec, and small random networks to try it on. It shares nothing
// with the program but the network's data.
import random
import ./network { Network }
import ./network_file

// For each part, the source that feeds it and the load that it carries.
pub data State { sources: List<Int?>, carried: List<Int> }

// Gives each part the lowest number among those that it's connected to, without using `removed`.
fn groups(network: Network, closed: [Bool], removed: Int? = none) -> List<Int> {
  var group = List.filled_by(network.parts.size, part => Int(part))
  for id, link in network.links {
    if not closed[id] or removed == link.a or removed == link.b { continue }
    (low, high) = (min(group[link.a], group[link.b]), max(group[link.a], group[link.b]))
    for edit number in group {
      if number == high { number = low }
    }
  }

  group
}

// Whether closed links lead to the part from any source, safely or not.
pub fn is_reached(network: Network, closed: [Bool], part: Int) -> Bool {
  group = groups(network, closed)
  for id, other in network.parts {
    if other.kind is :source(_) and group[id] == group[part] { return true }
  }

  false
}

// Returns none if the setting is unsafe.
pub fn state_of(network: Network, closed: [Bool]) -> State? {
  group = groups(network, closed)
  group_count = Set.of(group).size
  if closed.count(is_closed => is_closed) != group.size - group_count { return none }  // a loop

  var sources = List<Int?>.filled(group.size, none)
  for id, part in network.parts {
    if part.kind is not :source(_) { continue }
    if sources[id] is not none { return none }
    for other, number in group {
      if number == group[id] { sources[other] = id }
    }
  }

  // A part carries the buildings that would go dark without it.
  var carried = List.filled(group.size, 0)
  for id, part in network.parts {
    source = sources[id] else continue
    without = groups(network, closed, id)
    for other, building in network.parts {
      is_lost = sources[other] == source and (id == source or without[other] != without[source])
      if is_lost and building.kind is :building(load, _) { carried[id] += load }
    }

    if part.kind is :cable(limit) | :source(limit) and carried[id] > limit { return none }
  }

  State { sources, carried }
}

pub data Setting { closed: List<Bool>, state: State }

// Every safe setting that leaves the locked switches alone, and has these links open.
pub fn safe_settings(network: Network, kept_open: [Size]) -> List<Setting> {
  var settings: List<List<Bool>> = [[]]
  for id, link in network.links {
    choices: List<Bool> = match link.switch {
      none => [true]
      some(switch) if switch.is_locked => [switch.starts_closed]
      some(_) => if kept_open.has(id) { [false] } else { [false, true] }
    }

    settings = settings.flat_map(start => choices.map(choice => start + [choice]))
  }

  settings.filter_map(closed => Setting { closed, state: try state_of(network, closed) })
}

// The chances that a link is a bare switch, and that a closed cable has no switch. With one feeder,
// a single repair can leave every building to be fed through the spare links.
data Style { bare_switch: F64, joint: F64, has_one_feeder: Bool }

const switched = Style { bare_switch: 0.15, joint: 0.1, has_one_feeder: false }
const jointed = Style { bare_switch: 0.5, joint: 0.6, has_one_feeder: true }

// A network that's safe as it stands, with few enough switches to try every setting.
pub fn small_network(seed: u32) -> Network { network_file.parse(small_network_text(seed)) }

pub fn small_network_text(seed: u32) -> Text {
  var rng = random.new(seed)
  style = if rng.chance(0.5) { switched } else { jointed }
  loop {
    text = random_text(edit rng, style)
    network = network_file.parse(text)
    is_small = network.links.count(link => link.is_operable()) <= 11
    if is_small and state_of(network, network.starting_positions()) is not none { return text }
  }
}

// Places named P0, P1 and so on, each fed from an earlier one, and then a few spare links.
fn random_text(edit rng: random.Rng, style: Style) -> Text {
  source_count = rng.between(1, 3)
  place_count = source_count + rng.between(3, 6)
  var text = ""
  for place in 0..place_count {
    if place < source_count {
      text.add("source P{place} capacity {rng.between(4, 20)}\n")
      continue
    }

    text.add(
      if rng.chance(0.15) {
        "bus P{place}\n"
      } else {
        "building P{place} load {rng.below(6)} priority {rng.between(1, 3)}\n"
      }
    )
    feeder = if style.has_one_feeder and place > source_count {
      rng.between(source_count, place - 1)
    } else {
      rng.below(place)
    }

    is_closed = rng.chance(0.95)
    text.add(random_link(edit rng, style, "F{place}", feeder, place, is_closed))
  }

  for spare in 0..rng.between(1, 4) {
    from = rng.between(source_count, place_count - 1)
    to = (from + rng.between(1, place_count - 1)) % place_count
    text.add(random_link(edit rng, style, "T{spare}", from, to, false))
  }

  text
}

fn random_link(
  edit rng: random.Rng,
  style: Style,
  name: Str,
  from: Int,
  to: Int,
  is_closed: Bool,
) -> Text {
  position =
    (if is_closed { "closed" } else { "open" }) + (if rng.chance(0.07) { " locked" } else { "" })
  if rng.chance(style.bare_switch) {
    return "switch {name} between P{from} and P{to} {position}\n"
  }

  var text = "cable {name} from P{from} to P{to} rating {rng.between(2, 14)}\n"
  if is_closed and rng.chance(style.joint) { return text }
  (first, second) = if rng.chance(0.8) { (from, to) } else { (to, from) }
  text.add("switch {name}a on {name} at P{first} {position}\n")
  if rng.chance(0.5) {
    other_position = if is_closed or rng.chance(0.5) { "closed" } else { "open" }
    text.add("switch {name}b on {name} at P{second} {other_position}\n")
  }

  text
}

// Five buildings share a bus, and repairing the cable C often leaves no room for most of them.
pub fn crowded_bus(seed: u32) -> Network {
  var rng = random.new(seed)
  var text = """
    source Old capacity 99
    source Spare capacity {rng.between(11, 13)}
    bus Yard
    building Big load 10 priority 1
    cable C from Old to Big rating 99
    switch C1 on C at Old closed
    switch C2 on C at Big closed

    """
  var places: List<Text> = ["Spare", "Big", "Yard"]
  text.add("switch In between {places[rng.below(2)]} and Yard closed\n")
  text.add("switch Tie between Spare and {places[rng.between(1, 2)]} open\n")
  for number in 0..5 {
    name = "B{number}"
    text.add("building {name} load {rng.between(1, 2)} priority {number + rng.between(1, 2)}\n")
    text.add("switch X{number} between Yard and {name} closed\n")
    if number < 2 {
      text.add("switch T{number} between {places[rng.below(places.size)]} and {name} open\n")
    }

    places.push(name)
  }

  network_file.parse(text)
}

// Repairing the cable C sends Big to East, where others often have to make way by moving to West.
pub fn crowded_source(seed: u32) -> Network {
  var rng = random.new(seed)
  loop {
    var text = """
      source Old capacity 99
      source East capacity {rng.between(6, 12)}
      source West capacity {rng.between(2, 8)}
      building Big load {rng.between(2, 6)} priority {rng.between(1, 3)}
      cable C from Old to Big rating 99
      switch C1 on C at Big closed
      switch C2 on C at Old closed
      switch Tie between East and Big open

      """
    for number in 0..4 {
      name = "B{number}"
      earlier = "B{rng.below(max(number, 1))}"
      feeder = if number == 0 or rng.chance(0.7) { "East" } else { earlier }
      spare = if number == 0 or rng.chance(0.7) { "West" } else { earlier }
      text.add("building {name} load {rng.between(1, 4)} priority {rng.between(1, 3)}\n")
      text.add("switch X{number} between {feeder} and {name} closed\n")
      text.add("switch T{number} between {spare} and {name} open\n")
    }

    network = network_file.parse(text)
    if state_of(network, network.starting_positions()) is not none { return network }
  }
}

// One random network of each kind.
pub fn networks(seed: u32) -> List<Network> {
  [small_network(seed), crowded_source(seed), crowded_bus(seed)]
}

// Any safe setting. It takes more steps than a repair would, and they get in each other's way.
pub fn random_target(network: Network, seed: u32) -> List<Bool> {
  var rng = random.new(seed)
  rng.choice(safe_settings(network, []))?.closed else panic("the start is safe")
}

// How many of these buildings have each of the priorities that the random networks use.
pub fn count_by_priority(network: Network, buildings: [Size]) -> List<Int> {
  var counts = List.filled(6, 0)
  for id in buildings {
    if network.parts[id].kind is :building(_, priority) { counts[priority - 1] += 1 }
  }

  counts
}

// The sensitive ones among these buildings by priority, and then all of them by priority.
pub fn count_interruptions(network: Network, buildings: [Size]) -> List<Int> {
  sensitive = buildings.filter(id => network.parts[id].is_sensitive)
  count_by_priority(network, sensitive) + count_by_priority(network, buildings)
}

// The buildings that are interrupted on the way to a setting, and then the steps. A building only
// keeps its power if switches that never move lead to it.
pub fn cost(network: Network, closed: [Bool]) -> (List<Int>, Int) {
  start = network.starting_positions()
  unmoved = List.filled_by(start.size, id => start[id] and closed[id])
  interrupted = network.parts_where(part => part.is_building()).filter(id => {
    is_reached(network, start, id)
      and is_reached(network, closed, id)
      and not is_reached(network, unmoved, id)
  })

  steps = List.filled_by(start.size, id => start[id] != closed[id]).count(is_moved => is_moved)
  (count_interruptions(network, interrupted), steps)
}

// The switches that a setting has off normal.
pub fn off_normal(network: Network, closed: [Bool]) -> List<Size> {
  List<Size>.filled_by(closed.size, id => id).filter(id => {
    switch = network.links[id].switch else return false
    if closed[id] == switch.starts_closed {
      switch.starts_off_normal
    } else {
      not switch.starts_off_normal
    }
  })
}

pub fn restoring_cost(network: Network, closed: [Bool]) -> (Int, (List<Int>, Int)) {
  (off_normal(network, closed).size, cost(network, closed))
}

// The switches that touch all that no switch can part from these cables.
pub fn switches_around(network: Network, cables: [Size]) -> List<Size> {
  is_joint = network.links.map(link => link.starts_closed() and not link.is_operable())
  group = groups(network, is_joint)
  List<Size>.filled_by(is_joint.size, id => id).filter(id => {
    link = network.links[id]
    not is_joint[id]
      and cables.any(cable => group[cable] == group[link.a] or group[cable] == group[link.b])
  })
}

// The locks that keep a cable's repair from being ended.
pub fn crew_locks(network: Network, cable: Size) -> List<Size> {
  others = network.parts_where(part => part.is_under_repair).filter(other => other != cable)
  switches_around(network, [cable]).filter(id => {
    network.links[id].switch is some(switch)
      and (switch.is_locked, switch.starts_closed, switch.starts_off_normal) == (true, false, true)
      and not switches_around(network, others).has(id)
  })
}

// The same network in any of its safe settings, with some of its normal positions changed. So those
// may be overloaded, have loops, or disagree with a lock.
pub fn disturbed(network: Network, seed: u32) -> Network {
  var rng = random.new(seed), links = copy network.links
  under_repair = network.parts_where(part => part.is_under_repair)
  settings = safe_settings(network, switches_around(network, under_repair))
  closed = settings[rng.below(settings.size)].closed
  chance_of_change = [0.0, 0.1, 0.4][rng.below(3)]
  for id, is_closed in closed {
    edit switch = links[id].switch else continue
    is_normally_closed = switch.starts_closed != rng.chance(chance_of_change)
    switch.starts_closed = is_closed
    switch.starts_off_normal = is_closed != is_normally_closed
  }

  Network(network.parts, links)
}

// The same network, with some of its buildings marked as sensitive.
pub fn with_marks(network: Network, seed: u32) -> Network {
  var rng = random.new(~seed), parts = copy network.parts
  share = [0.25, 0.5, 0.75][rng.below(3)]
  for edit part in parts { part.is_sensitive = part.is_building() and rng.chance(share) }
  Network(parts, network.links)
}
