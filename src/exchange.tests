import random
import ./network { Kilowatts, Link, Part, Switch }

// A forest of up to 30 parts, with limits, joints, dead trees and ties anywhere. Many are
// overloaded.
fn tangle(edit rng: random.Rng) -> Network {
  var parts = List<Part>(), links = List<Link>()
  source_count = rng.between(1, 3)
  for id in 0..source_count + rng.between(2, 27) {
    limit = Kilowatts(rng.below(25))
    parts.push(Part {
      name: "P{id}",
      kind: match rng.below(4) {
        _ if id < source_count => :source(limit)
        0 => :bus
        1 => :cable(limit)
        else => :building(Kilowatts(rng.below(6)), 1)
      },
    })

    if id < source_count { continue }
    switch = Switch { name: "F{id}", starts_closed: rng.chance(0.95), is_locked: rng.chance(0.3) }
    links.push(Link { a: id, b: rng.between(max(id - 4, 0), id - 1), switch })
  }

  for tie in 0..6 {
    a = rng.below(parts.size)
    b = (a + rng.between(1, parts.size - 1)) % parts.size
    links.push(Link { a, b, switch: Switch { name: "T{tie}", starts_closed: false } })
  }

  Network(parts, links)
}

// Returns how many exchanges were compared.
fn expect_gaps_as_assessed(seed: u32) -> Int {
  var rng = random.new(seed), compared = 0
  network = tangle(edit rng)
  share = [0.1, 0.5, 1.0][rng.below(3)]
  is_wanted = network.parts.map(part => part.is_building() and rng.chance(share))
  closed = network.starting_positions()
  assessment = demand.assess(network, closed, is_wanted)
  exchanges = Exchanges(network, assessment, is_wanted)
  for id, link in network.links {
    if closed[id] or not link.is_operable() { continue }
    if exchanges.gap_after_closing(network, id) is some(gap) {
      var joined = copy closed
      joined[id] = true
      expect gap == demand.assess(network, joined, is_wanted).gap()
    }

    for into in [link.a, link.b] {
      ends = [into, link.other_end(into)]
      openings = exchanges.circuit(network, Inlet { link: id, into }).openings
      if not ends.all(end => assessment.forest.positions[end].is_live(network)) {
        expect openings.all(opening => opening.gap is none)
        continue
      }

      expect openings == assessment.forest.path_between(ends[0], ends[1]).map(inlet => {
        var exchanged = copy closed
        exchanged.swap(id, inlet.link)
        Opening { inlet, gap: demand.assess(network, exchanged, is_wanted).gap() }
      })

      compared += openings.size
    }
  }

  compared
}

test "each exchange's gap is the one that assessing its setting finds" (seed: u32) {
  _ = expect_gaps_as_assessed(seed)
}

test "a hundred thousand exchanges have the gaps that assessing their settings finds" {
  var compared = 0
  for seed in 0..4000 { compared += expect_gaps_as_assessed(u32(seed)) }
  expect compared >= 100_000
}
