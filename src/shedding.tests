// Which buildings a whole plan leaves dark, and why.
import ./model
import ./network { Part }
import ./network_file
import ./planner { each_order, plan_for, plan_restoring, plenty }
import ./samples { campus_text }
import ./section { Section }

fn left_dark(text: Str, cable: Str, effort: Effort = plenty) -> Text {
  network = network_file.parse(text)
  plan_for(network, cable, effort).left_dark
    .map(((building, reason)) => "{network.parts[building].name} {reason.name}")
    .join(", ")
}

test "everyone is fed when there's room" { expect left_dark(campus_text(), "C3") == "" }

test "the least important building makes room, though the repair didn't touch it" {
  expect left_dark(campus_text(), "C2") == "Gym no_capacity"
}

test "a building with no other route stays dark" {
  locked = campus_text().replace("at Yard  open", "at Yard open locked")
  expect left_dark(locked, "C2") == "Hospital no_route, Labs no_route"
}

// Once First is fed, the way on to Second is through Yard, which can't be live without Big.
test "a building is fed from elsewhere if its way in would bring an overload with it" {
  text = """
    source Old capacity 99
    source North capacity 99
    source South capacity 99
    building First load 1 priority 1
    building Second load 1 priority 2
    building Big load 10 priority 3
    bus Yard
    cable C from Old to Big rating 99
    cable Thin from Big to Yard rating 5
    switch C1 on C at Old closed
    switch C2 on C at Big closed
    switch Y1 between Yard and First closed
    switch Y2 between Yard and Second closed
    switch T1 between North and First open
    switch T2 between South and Second open
    """
  expect left_dark(text, "C") == "Big no_capacity"
}

// Repairing C leaves one source of 10 kW. Old already has power from it, and A and B need it.
fn who_is_dropped(old_priority: Int, a_priority: Int, a_load: Int, b_load: Int) -> Text {
  left_dark(
    """
      source North capacity 99
      source South capacity 10
      bus Yard
      building Old load 5 priority {old_priority}
      building A load {a_load} priority {a_priority}
      building B load {b_load} priority 2
      cable C from North to Yard rating 99
      switch C1 on C at North closed
      switch C2 on C at Yard closed
      switch Tie between Yard and South open
      switch Old1 between South and Old closed
      switch A1 between Yard and A closed
      switch B1 between Yard and B closed
      """,
    "C",
  ).replace(" no_capacity", "")
}

test who_is_dropped {
  2, 2, 3, 2  => ""
  3, 2, 3, 3  => "Old"
  2, 1, 10, 1 => "Old, B"  // One important building outweighs two lesser ones.
  2, 1, 11, 1 => "A"       // Nobody is dropped for a building that wouldn't fit anyway.
  2, 2, 3, 3  => "B"       // Among equals, Old keeps its power, and then the file's order decides,
  2, 2, 4, 3  => "A"       // unless one is smaller.
  2, 2, 11, 0 => "A"
}

test "a restoring order keeps the power on where it is, though a smaller building is dark" {
  network = network_file.parse("""
    source Main capacity 5
    building Small load 1 priority 2
    building Large load 5 priority {each(2, 3)}
    switch S between Main and Small open normally closed
    switch L between Main and Large closed normally open
    """)
  is_equal = network.parts[2].priority() == 2
  expect plan_restoring(network, none, plenty).left_dark
    == [(if is_equal { 1 } else { 2 }, :no_capacity)]
}

fn priority_of(part: Part) -> Int? {
  if part.kind is :building(_, priority) { priority } else { none }
}

fn expect_no_dark_building_could_be_fed(seed: u32) {
  each_order(seed, plenty, (network, drafted) => {
    dark = drafted.left_dark.map(((building, _)) => building)
    fed = network.parts_where(part => part.is_building()).filter(id => not dark.has(id))
    settings = model.safe_settings(network, drafted.section.boundary)
    for (building, reason) in drafted.left_dark {
      expect reason != :gave_up
      priority = priority_of(network.parts[building]) else panic("it's a building")
      wanted = fed.filter(id => priority_of(network.parts[id]) is some(other) and other <= priority)
        + [building]
      expect not settings.any(setting => wanted.all(id => setting.state.sources[id] is not none))
    }
  })
}

test "no dark building could be fed, even by dropping all that are less important" (seed: u32) {
  expect_no_dark_building_could_be_fed(seed)
}

test "no dark building could be fed, on a network that once had an overload behind a joint" {
  expect_no_dark_building_could_be_fed(3975214918)
}

// The buildings that end dark and why, by the rules in NOTES.md.
pub fn modeled_left_dark(network: Network, repair: Section) -> List<(PartId, Reason)> {
  var settings = model.safe_settings(network, repair.boundary)
  var isolated = network.links.map(link => link.starts_closed())
  var closable = network.links.map(
    link => link.switch is not some(switch) or switch.starts_closed or not switch.is_locked
  )
  for link in repair.boundary {
    isolated[link] = false
    closable[link] = false
  }

  var queue = List<(Int, Int, Int, PartId)>()
  for id, part in network.parts {
    :building(load, priority) = part.kind else continue
    queue.push((priority, if model.is_reached(network, isolated, id) { 0 } else { 1 }, load, id))
  }

  var dark = List<(PartId, Reason)>()
  for (_, _, _, building) in queue.sorted() {
    if repair.parts.has(building) {
      dark.push((building, :in_section))
    } else if not model.is_reached(network, closable, building) {
      dark.push((building, :no_route))
    } else if settings.any(setting => setting.state.sources[building] is not none) {
      settings.retain(setting => setting.state.sources[building] is not none)
    } else {
      dark.push((building, :no_capacity))
    }
  }

  dark.sorted_by(((building, _)) => building)
}

test "the same buildings end dark as in the model, for the same reasons" (seed: u32) {
  each_order(seed, plenty, (network, drafted) => {
    expect drafted.left_dark == modeled_left_dark(network, drafted.section)
  })
}

test "a search that gave up isn't reported as a lack of capacity" {
  expect left_dark(campus_text(), "C3", effort: 1) == "Labs gave_up"
}

// With this effort, the search gives up on some buildings that it finds room for later, but only
// from the setting with the fewest steps.
test "a building that was given up on isn't left dark to spare another an interruption" {
  text = """
    source Old capacity 99
    source East capacity 3
    source West capacity 6
    building Big load 6 priority 2
    building B0 load 3 priority 2
    building B1 load 3 priority 2
    building Clinic load 2 priority 1
    bus Yard
    building B2 load 3 priority 4
    building B3 load 0 priority 2
    building B4 load 0 priority 3
    cable C from Old to Big rating 99
    switch C1 on C at Old closed
    switch C2 on C at Big closed
    switch X0 between Big and B0 closed
    switch X1 between B0 and B1 closed
    switch X2 between West and Clinic closed
    switch X3 between Big and Yard closed locked
    switch X4 between Yard and B2 closed
    switch X5 between East and B3 closed
    switch X6 between B1 and B4 closed
    switch Tie between Big and B3 open
    switch T0 between Clinic and East open
    switch T1 between Clinic and East open
    switch T2 between Clinic and West open
    switch T3 between Clinic and B0 open
    switch T4 between B4 and West open
    """
  expect left_dark(text, "C", effort: 8) == "Big no_capacity, B2 gave_up"
}

test "closing one more switch never feeds a dark building, however little the search tries" (
  seed: u32,
) {
  each_order(seed, each(1, 2, 5), (network, drafted) => {
    last = drafted.order.last_stage()
    for id, link in network.links {
      if not link.is_operable() or drafted.section.boundary.has(id) { continue }
      var closed = copy last.closed
      closed[id] = true
      state = model.state_of(network, closed) else continue
      expect drafted.left_dark.all(((building, _)) => state.sources[building] is none)
    }
  })
}
