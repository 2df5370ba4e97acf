// Turns results into text for the engineer.
import unicode
import ./network { LinkId, Network, PartId }
import ./order { Step, UnsafeRepair }
import ./planner { Plan, StillLocked }
import ./soundness
import ./supply { Hazard, Supply }

// How much of the network's state is shown after each step.
pub type Detail = changes | everything

pub fn switching_order(network: Network, plan: Plan, detail: Detail) -> Text {
  proved require soundness.is_sound(network, plan)

  stages = plan.order.stages
  var blocks: List<Text> = [
    summary(network, plan),
    block("Before switching", state(network, stages[0].supply)),
  ]
  for index, step in plan.order.steps {
    after = stages[index + 1].supply
    body = match detail {
      :changes => changes(network, stages[index].supply, after)
      :everything => state(network, after)
    }

    dark = names(network, after.dark_buildings(network))
    blocks.push(block("Step {index + 1}: {instruction(network, step)}", "{body}Dark: {dark}"))
  }

  blocks.push(block("After switching", state(network, plan.order.last_stage().supply)))
  blocks.join("\n")
}

// The load on every source and cable, and the source of every building.
pub fn state(network: Network, supply: Supply) -> Text {
  loads = load_table(network, supply, sources_and_cables(network))
  "{loads}\n{building_table(network, supply)}"
}

pub fn hazard(network: Network, found: Hazard) -> Text {
  match found {
    :loop_through(parts) => "there's a closed loop through {names(network, parts)}"
    :sources_joined(first, second) => {
      "the sources {network.parts[first].name} and {network.parts[second].name} are joined"
    }
    :overload(part, carried) => {
      "{network.parts[part].name} carries {carried} kW, and its limit is {limit_of(network, part)} kW"
    }
  }
}

pub fn unsafe_repair(network: Network, found: UnsafeRepair) -> Text {
  match found {
    :tied_to_source(cable, source) => {
      "{network.parts[cable].name} is under repair, but no switch can part it from {network.parts[source].name}"
    }
    :not_isolated(cable, closed) => {
      "{network.parts[cable].name} is under repair, but its section is closed at {switch_names(network, closed)}"
    }
  }
}

pub fn still_locked(network: Network, locked: StillLocked) -> Text {
  (cable, switches) = (network.parts[locked.cable].name, switch_names(network, locked.switches))
  "{cable} can't be put back in service: its section is still locked open at {switches}"
}

fn summary(network: Network, plan: Plan) -> Text {
  left_dark = plan.left_dark.map(((building, _)) => building)
  var body = "Steps: {plan.order.steps.size}\n{job_lines(network, plan)}"
  if not plan.to_warn.is_empty() {
    body.add("\nSensitive, losing power: {names(network, plan.to_warn)}")
  }

  body.add("\nDark for a time: {names(network, plan.interrupted)}")
  if not plan.switched_on.is_empty() {
    body.add("\nNormally dark, switched on: {names(network, plan.switched_on)}")
  }

  body.add("\nLeft dark: {names(network, left_dark)}")
  for (building, reason) in plan.left_dark {
    body.add("\n  {network.parts[building].name}: {reason.text}")
  }

  if plan.stopped_early {
    body.add("\nA better order may exist (try a higher --effort)")
  }

  purpose = match plan.job {
    :repair(named) => "take {names(network, named.cables)} out of service"
    :restore(some(cable)) => "put {network.parts[cable].name} back in service"
    :restore(none) => "return to normal"
  }

  block("DRAFT switching order to {purpose}", body)
}

// The lines of the summary that differ between a repair and a restoring order.
fn job_lines(network: Network, plan: Plan) -> Text {
  match plan.job {
    :repair(named) => {
      lines = """
        Repair section: {names(network, named.parts)}
        Isolated at: {switch_names(network, named.boundary)}
        """
      others = plan.section.cables.filter(cable => not named.cables.has(cable))
      if others.is_empty() {
        lines
      } else {
        "{lines}\nStill under repair: {names(network, others)}"
      }
    }
    :restore(_) => """
      Still under repair: {names(network, plan.section.cables)}
      Not at normal: {switch_names(network, plan.off_normal)}
      """
  }
}

fn instruction(network: Network, step: Step) -> Text {
  link = network.links[step.link]
  (a, b) = (network.parts[link.a], network.parts[link.b])
  location = if a.is_cable() { "on {a.name} at {b.name}" } else { "between {a.name} and {b.name}" }
  action = if step.closes { "CLOSE" } else { "OPEN" }
  "{action} {switch_name(network, step.link)} ({location})"
}

// The sources and cables that a step has changed, and the buildings that it has fed.
fn changes(network: Network, before: Supply, after: Supply) -> Text {
  changed = sources_and_cables(network).filter(part => {
    before.carried[part] != after.carried[part]
      or before.source_of(network, part) != after.source_of(network, part)
  })

  var text = if changed.is_empty() {
    "No load changes.\n"
  } else {
    load_table(network, after, changed)
  }

  var restored = Map<Text, List<PartId>>()
  for building in before.dark_buildings(network) {
    source = fed_by(network, after, building) else continue
    restored.get_or_insert(source, []).push(building)
  }

  for source, buildings in restored {
    text.add("Now fed by {source}: {names(network, buildings)}\n")
  }

  text
}

fn sources_and_cables(network: Network) -> List<PartId> {
  network.parts_where(part => part.is_source()) + network.parts_where(part => part.is_cable())
}

fn load_table(network: Network, supply: Supply, parts: [PartId]) -> Text {
  var rows: List<List<Text>> = [["Source or cable", "Load kW", "Limit kW", "Fed by"]]
  for id in parts {
    rows.push([
      network.parts[id].name,
      "{supply.carried[id]}",
      "{limit_of(network, id)}",
      fed_by(network, supply, id) else "(dead)",
    ])
  }

  unicode.format_table(rows, [:left, :right, :right])
}

fn building_table(network: Network, supply: Supply) -> Text {
  var rows: List<List<Text>> = [["Building", "Load kW", "Priority", "Fed by"]]
  for id, part in network.parts {
    :building(load, priority) = part.kind else continue
    rows.push([part.name, "{load}", "{priority}", fed_by(network, supply, id) else "(dark)"])
  }

  unicode.format_table(rows, [:left, :right, :right])
}

fn fed_by(network: Network, supply: Supply, part: PartId) -> Text? {
  network.parts[try supply.source_of(network, part)].name
}

fn limit_of(network: Network, part: PartId) -> Int {
  network.parts[part].limit() else panic("sources and cables have limits")
}

fn names(network: Network, parts: [PartId]) -> Text {
  list(parts.map(part => network.parts[part].name))
}

fn switch_names(network: Network, links: [LinkId]) -> Text {
  list(links.map(link => switch_name(network, link)))
}

fn switch_name(network: Network, link: LinkId) -> Text {
  network.links[link].switch?.name else panic("a permanent joint is never opened or closed")
}

fn list(items: [Text]) -> Text {
  if items.is_empty() { "(none)" } else { items.join(", ") }
}

// A heading, with its body indented below it.
fn block(heading: Str, body: Str) -> Text {
  var text = "{heading}\n"
  for line in body.lines() {
    text.add(if line.is_empty() { "\n" } else { "  {line}\n" })
  }

  text
}
