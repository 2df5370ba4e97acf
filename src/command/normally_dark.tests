// The summary names each building that may be off on purpose, and is switched on.
import server/scenarios
import ../main { outline_of, with_tool }
import ../samples { campus_text, campus_without_c2, with_sensitive }

const annex = """
  building Annex load 10 priority 9
  switch A1 between Library and Annex open normally open

  """

test "a repair's order names a building that's normally dark, and still feeds it" with scenarios {
  expected = """
    DRAFT switching order to take C2 out of service
      Steps: 6
      Repair section: C2
      Isolated at: L2, H1
      Dark for a time: Hospital, Labs
      Normally dark, switched on: Annex
      Left dark: Gym
        Gym: there isn't the capacity
    Step 1: CLOSE A1 (between Library and Annex)
      Dark: (none)
    Step 2: CLOSE Y1 (on Spare at Yard)
      Dark: (none)
    Step 3: OPEN Y2 (between Yard and Gym)
      Dark: Gym
    Step 4: OPEN H1 (on C2 at Hospital)
      Dark: Hospital, Labs, Gym
    Step 5: CLOSE B2 (on Spare at Labs)
      Dark: Gym
    Step 6: OPEN L2 (on C2 at Library)
      Dark: Gym
    """
  with_tool(() => { expect outline_of(campus_text() + annex, "C2") == expected })
}

test "a return to normal names a building that's normally dark, and still feeds it" with scenarios {
  expected = """
    DRAFT switching order to return to normal
      Steps: 1
      Still under repair: (none)
      Not at normal: A1
      Dark for a time: (none)
      Normally dark, switched on: Annex
      Left dark: (none)
    Step 1: CLOSE A1 (between Library and Annex)
      Dark: (none)
    """
  with_tool(() => {
    expect outline_of(campus_text() + annex, "--restore") == expected
  })
}

// Gym is normally fed, Ruin stays dark, and Kiosk has power at the start.
test "a building is only named if it's dark both now and normally, and ends fed" with scenarios {
  others = """
    building Shed load 20 priority 9
    switch A2 between Annex and Shed closed
    building Ruin load 10 priority 9
    switch A3 between Library and Ruin open locked
    building Kiosk load 10 priority 9
    switch A4 between Dorms and Kiosk closed normally open
    """
  expected = """
    DRAFT switching order to put C2 back in service
      Steps: 6
      Still under repair: (none)
      Not at normal: A1, A4
      Sensitive, losing power: Labs
      Dark for a time: Hospital, Labs
      Normally dark, switched on: Annex, Shed
      Left dark: Ruin
        Ruin: no other route reaches it
    Step 1: CLOSE L2 (on C2 at Library)
      Dark: Gym, Annex, Shed, Ruin
    Step 2: OPEN B2 (on Spare at Labs)
      Dark: Hospital, Labs, Gym, Annex, Shed, Ruin
    Step 3: CLOSE H1 (on C2 at Hospital)
      Dark: Gym, Annex, Shed, Ruin
    Step 4: CLOSE Y2 (between Yard and Gym)
      Dark: Annex, Shed, Ruin
    Step 5: CLOSE A1 (between Library and Annex)
      Dark: Ruin
    Step 6: OPEN Y1 (on Spare at Yard)
      Dark: Ruin
    """
  network = with_sensitive(campus_without_c2(), ["Labs"]) + annex + others
  with_tool(() => { expect outline_of(network, "C2 --restore") == expected })
}
