// Turns results into text for the engineer.
import unicode
import ./network { Network, PartId }
import ./supply { Hazard, Supply }

// The load on every source and cable, and the source of every building.
pub fn state(network: Network, supply: Supply) -> Text {
  limited =
    network.parts_where(part => part.is_source()) + network.parts_where(part => part.is_cable())
  buildings = network.parts_where(part => part.is_building())
  load_table(network, supply, limited) + "\n" + building_table(network, supply, buildings)
}

pub fn hazard(network: Network, found: Hazard) -> Text {
  match found {
    :loop_through(parts) => "there's a closed loop through {names(network, parts)}"
    :sources_joined(first, second) => {
      "the sources {network.parts[first].name} and {network.parts[second].name} are joined"
    }
    :overload(part, carried) => {
      "{network.parts[part].name} carries {carried} kW, and its limit is {limit_of(network, part)} kW"
    }
  }
}

fn load_table(network: Network, supply: Supply, parts: [PartId]) -> Text {
  var rows: List<List<Text>> = [["Source or cable", "Load kW", "Limit kW", "Fed by"]]
  for id in parts {
    rows.push([
      network.parts[id].name,
      "{supply.carried[id]}",
      "{limit_of(network, id)}",
      fed_by(network, supply, id) else "(dead)",
    ])
  }

  unicode.format_table(rows, [:left, :right, :right])
}

fn building_table(network: Network, supply: Supply, buildings: [PartId]) -> Text {
  var rows: List<List<Text>> = [["Building", "Load kW", "Priority", "Fed by"]]
  for id in buildings {
    :building(load, priority) = network.parts[id].kind else panic("only buildings are listed")
    rows.push([
      network.parts[id].name,
      "{load}",
      "{priority}",
      fed_by(network, supply, id) else "(dark)",
    ])
  }

  unicode.format_table(rows, [:left, :right, :right])
}

fn fed_by(network: Network, supply: Supply, part: PartId) -> Text? {
  network.parts[try supply.source_of(network, part)].name
}

fn limit_of(network: Network, part: PartId) -> Int {
  network.parts[part].limit() else panic("sources and cables have limits")
}

fn names(network: Network, parts: [PartId]) -> Text {
  parts.map(part => network.parts[part].name).join(", ")
}
