import ./network_file
import ./samples { campus, campus_text, part_named }

// Rehearses a repair of C2. Each step is a word such as -H1, which opens H1, or +B2.
fn rehearse_words(network: Network, words: Str) -> Order {
  steps = words.words().map(word => {
    link =
      network.links.find_where(link => link.switch is some(switch) and switch.name == word[1..])
    Step { link: link else panic("the test names a switch"), closes: word.starts_with("+") }
  })

  rehearse(network, steps, section.around(network, [part_named(network, "C2")]))
}

test "safe steps are accepted" {
  expect rehearse_words(campus(), "-L2 -H1 -Y2 +B2 +Y1").stages.size == 6
}

test "steps that join sources or overload a cable are refused, even if they end well" {
  words = each("-H1 +B2 +Y1 +H1 -H1 -L2", "+B2 +Y1 -H1 -L2 -Y2", "-L2 -H1 +B2 +Y1 -Y2")
  expect rehearse_words(campus(), words) fails :unsafe_stage
}

test "steps that leave the section live from either side are refused" {
  expect rehearse_words(campus(), each("", "-H1", "-L2 -Y2 +B2 +Y1")) fails :still_live
}

test "a switch around the section can't be left closed, even onto a dead part" {
  expect rehearse_words(campus(), each("-L2", "-L1 -H1", "-N1")) fails :boundary_closed
}

test "a switch around the section can't be closed along the way" {
  words = each("-L2 +L2 -L2 -H1", "-L2 -H1 +H1 -H1")
  expect rehearse_words(campus(), words) fails :boundary_closed
}

test "the section can't be switched back on from further away" {
  words = each("-N1 +N1 -L2 -H1", "-L2 -Y2 +Y1 +B2 -H1")
  expect rehearse_words(campus(), words) fails :fed_for_a_time
}

test "a building can't lose power twice" {
  expect rehearse_words(campus(), "-L2 -H1 -Y2 +Y2").steps.size == 4
  expect rehearse_words(campus(), "-L2 -H1 -Y2 +Y2 -Y2") fails :fed_for_a_time
}

test "a switch can't be moved if it's locked, or already there" {
  expect rehearse_words(campus(), "-L2 -L2") fails :impossible_step
  locked = network_file.parse(campus_text().replace("Gym closed", "Gym closed locked"))
  expect rehearse_words(locked, "-L2 -H1 -Y2") fails :impossible_step
}
