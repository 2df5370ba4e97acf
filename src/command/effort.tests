// What the summary says when a search runs out of effort.
import server/scenarios
import ../main { outline_of, with_tool }
import ../samples { campus_text }

const may_be_bettered = "\n  A better order may exist (try a higher --effort)\n"

// The hospital needs all that Spare has, so the huts are switched off, in any sequence.
fn huts_to_drop(count: Int) -> Text {
  var text = """
    source Old capacity 99
    source Spare capacity 99
    building Hospital load 99 priority 2
    cable C from Old to Hospital rating 99
    switch H on C at Hospital closed
    switch O on C at Old closed
    switch Tie between Spare and Hospital open
    """
  for hut in 0..count {
    text.add(
      "\nbuilding Hut{hut} load 1 priority 3\nswitch X{hut} between Spare and Hut{hut} closed"
    )
  }

  text
}

test "the summary ends by saying that the search for a sequence stopped" with scenarios {
  with_tool(() => {
    expect outline_of(huts_to_drop(9), "C --effort 100")
      .contains("Hut8: there isn't the capacity{may_be_bettered}Step 1:")
  })
}

test "an order of 12 steps is settled at the default effort" with scenarios {
  with_tool(() => {
    outline = outline_of(huts_to_drop(9), "C")
    expect outline.contains("Steps: 12\n") and not outline.contains(may_be_bettered)
  })
}

test "giving up on a building doesn't by itself say that a better order may exist" with scenarios {
  with_tool(() => {
    outline = outline_of(campus_text(), "C3 --effort 1")
    expect outline.contains("Labs: the search gave up") and not outline.contains(may_be_bettered)
  })
}
