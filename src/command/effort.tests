// What the summary says when a search runs out of effort.
import server/scenarios
import server/scenarios { CommandResult, run_command }
import ../main { outline_of, with_tool }
import ../samples { campus_text, edited, example_order }

const may_be_bettered = "\n  A better order may exist (try a higher --effort)\n"

// The hospital needs all that Spare has, so the huts are switched off, in any sequence.
fn huts_to_drop(count: Int) -> Text {
  var text = """
    source Old capacity 99
    source Spare capacity 99
    building Hospital load 99 priority 2
    cable C from Old to Hospital rating 99
    switch H on C at Hospital closed
    switch O on C at Old closed
    switch Tie between Spare and Hospital open
    """
  for hut in 0..count {
    text.add(
      "\nbuilding Hut{hut} load 1 priority 3\nswitch X{hut} between Spare and Hut{hut} closed"
    )
  }

  text
}

test "the summary ends by saying that the search for a sequence stopped" with scenarios {
  with_tool(() => {
    expect outline_of(huts_to_drop(9), "C --effort 100")
      .contains("Hut8: there isn't the capacity{may_be_bettered}Step 1:")
  })
}

test "an order of 12 steps is settled at the default effort" with scenarios {
  with_tool(() => {
    outline = outline_of(huts_to_drop(9), "C")
    expect outline.contains("Steps: 12\n") and not outline.contains(may_be_bettered)
  })
}

test "giving up on a building doesn't by itself say that a better order may exist" with scenarios {
  expected = """
    DRAFT switching order to take C3 out of service
      Steps: 2
      Repair section: C3
      Isolated at: H2, B1
      Dark for a time: (none)
      Left dark: Labs
        Labs: the search gave up, so a way may exist (try a higher --effort)

    Before switching
      Source or cable  Load kW  Limit kW  Fed by
      North               1100      2000  North
      South                600      1500  South
      C1                  1100      1600  North
      C2                   900      1600  North
      C3                   300      1200  North
      C4                   600      1450  South
      C5                   250      1200  South
      Spare                  0      1200  (dead)

      Building  Load kW  Priority  Fed by
      Hospital      600         1  North
      Labs          300         2  North
      Dorms         350         2  South
      Library       200         3  North
      Gym           250         4  South

    Step 1: OPEN B1 (on C3 at Labs)
      Source or cable  Load kW  Limit kW  Fed by
      North                800      2000  North
      C1                   800      1600  North
      C2                   600      1600  North
      C3                     0      1200  North
      Dark: Labs

    Step 2: OPEN H2 (on C3 at Hospital)
      Source or cable  Load kW  Limit kW  Fed by
      C3                     0      1200  (dead)
      Dark: Labs

    After switching
      Source or cable  Load kW  Limit kW  Fed by
      North                800      2000  North
      South                600      1500  South
      C1                   800      1600  North
      C2                   600      1600  North
      C3                     0      1200  (dead)
      C4                   600      1450  South
      C5                   250      1200  South
      Spare                  0      1200  (dead)

      Building  Load kW  Priority  Fed by
      Hospital      600         1  North
      Labs          300         2  (dark)
      Dorms         350         2  South
      Library       200         3  North
      Gym           250         4  South

    """
  with_tool(() => {
    expect run_command("- C3 --effort 1", input: campus_text())
      == CommandResult { stdout: expected }
  })
}

test "a search that stops says so, even if its order was the best" with scenarios {
  expected = edited(example_order(), [("the capacity\n", "the capacity{may_be_bettered}")])
  with_tool(() => {
    expect run_command("- C2 --effort 5", input: campus_text())
      == CommandResult { stdout: expected }
  })
}
