// Counts buildings by priority, so that one important building outweighs any number of lesser ones.
import ./network { Network, PartId }

// A count for each priority on a scale, from the most important. Less is better.
pub type Tally = List<Int>

// A position in a tally.
pub type Rank = Size

pub type Scale { priorities: List<Int> }

// The priorities of the buildings among these parts.
pub fn Scale.new(network: Network, parts: [PartId]) -> Scale {
  priorities = Set.of(parts.filter_map(part => network.parts[part].priority()))
  Scale { priorities: priorities.keys().sorted() }
}

// Returns none unless the part is a building, which has to be one that the scale was made for.
pub fn Scale.rank(self, network: Network, part: PartId) -> Rank? {
  priority = try network.parts[part].priority()
  @priorities.partition_point(other => other < priority)
}

pub fn Scale.zero(self) -> Tally { List.filled(@priorities.size, 0) }

pub fn sum(a: Tally, b: Tally) -> Tally { List.filled_by(a.size, rank => a[rank] + b[rank]) }
