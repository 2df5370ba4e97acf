// Whom a repair's order moves, and in what sequence, alone or with other cables under repair.
import server/scenarios { CommandResult, run_command }
import ../main { outline_of, with_tool }
import ../samples { campus_text, campus_without_c2, example_order, second_order }

test "the example's order drops the gym, and moves the hospital after one dark step"
    with scenarios {
  with_tool(() => {
    expect run_command("- C2", input: campus_text()) == CommandResult { stdout: example_order() }
  })
}

test "a lesser building is moved to make room, and not an important one" with scenarios {
  network = """
    source North capacity 2000
    source East capacity 800
    source West capacity 400
    building Labs load 300 priority 2
    cable C1 from North to Labs rating 1000
    switch N1 on C1 at North closed
    switch L1 on C1 at Labs closed
    switch Tie between East and Labs open
    building Hospital load 400 priority 1
    switch HE between East and Hospital closed
    switch HW between West and Hospital open
    building Store load 400 priority 3
    switch SE between East and Store closed
    switch SW between West and Store open
    """
  expected = """
    DRAFT switching order to take C1 out of service
      Steps: 5
      Repair section: C1
      Isolated at: N1, L1
      Dark for a time: Labs, Store
      Left dark: (none)
    Step 1: OPEN SE (between East and Store)
      Dark: Store
    Step 2: CLOSE SW (between West and Store)
      Dark: (none)
    Step 3: OPEN L1 (on C1 at Labs)
      Dark: Labs
    Step 4: CLOSE Tie (between East and Labs)
      Dark: (none)
    Step 5: OPEN N1 (on C1 at North)
      Dark: (none)
    """
  with_tool(() => { expect outline_of(network, "C1") == expected })
}

test "more steps are taken to spare an important building" with scenarios {
  network = """
    source North capacity 2000
    source East capacity 800
    source West capacity 400
    building Labs load 400 priority 2
    cable C1 from North to Labs rating 1000
    switch N1 on C1 at North closed
    switch L1 on C1 at Labs closed
    switch Tie between East and Labs open
    building Hospital load 400 priority 1
    switch HE between East and Hospital closed
    switch HW between West and Hospital open
    building Store load 200 priority 3
    switch SE between East and Store closed
    switch SW between West and Store open
    building Gym load 200 priority 4
    switch GE between East and Gym closed
    switch GW between West and Gym open
    """
  expected = """
    DRAFT switching order to take C1 out of service
      Steps: 7
      Repair section: C1
      Isolated at: N1, L1
      Dark for a time: Labs, Store, Gym
      Left dark: (none)
    Step 1: OPEN GE (between East and Gym)
      Dark: Gym
    Step 2: CLOSE GW (between West and Gym)
      Dark: (none)
    Step 3: OPEN SE (between East and Store)
      Dark: Store
    Step 4: CLOSE SW (between West and Store)
      Dark: (none)
    Step 5: OPEN L1 (on C1 at Labs)
      Dark: Labs
    Step 6: CLOSE Tie (between East and Labs)
      Dark: (none)
    Step 7: OPEN N1 (on C1 at North)
      Dark: (none)
    """
  with_tool(() => { expect outline_of(network, "C1") == expected })
}

test "each hut is switched off, since going round them would interrupt a building" with scenarios {
  network = """
    source Old capacity 1000
    source Spare capacity 700
    bus Yard
    building Hospital load 600 priority 1
    building Labs load 100 priority 2
    building Hut1 load 25 priority 3
    building Hut2 load 25 priority 4
    building Hut3 load 25 priority 5
    building Hut4 load 25 priority 6
    cable C1 from Old to Hospital rating 1000
    switch O1 on C1 at Old closed
    switch H1 on C1 at Hospital closed
    switch Tie between Spare and Hospital open
    switch In between Spare and Yard closed
    switch Out between Yard and Labs closed
    switch Bypass between Spare and Labs open
    switch X1 between Yard and Hut1 closed
    switch X2 between Yard and Hut2 closed
    switch X3 between Yard and Hut3 closed
    switch X4 between Yard and Hut4 closed
    """
  expected = """
    DRAFT switching order to take C1 out of service
      Steps: 7
      Repair section: C1
      Isolated at: O1, H1
      Dark for a time: Hospital
      Left dark: Hut1, Hut2, Hut3, Hut4
        Hut1: there isn't the capacity
        Hut2: there isn't the capacity
        Hut3: there isn't the capacity
        Hut4: there isn't the capacity
    Step 1: OPEN X4 (between Yard and Hut4)
      Dark: Hut4
    Step 2: OPEN X3 (between Yard and Hut3)
      Dark: Hut3, Hut4
    Step 3: OPEN X2 (between Yard and Hut2)
      Dark: Hut2, Hut3, Hut4
    Step 4: OPEN X1 (between Yard and Hut1)
      Dark: Hut1, Hut2, Hut3, Hut4
    Step 5: OPEN H1 (on C1 at Hospital)
      Dark: Hospital, Hut1, Hut2, Hut3, Hut4
    Step 6: CLOSE Tie (between Spare and Hospital)
      Dark: Hut1, Hut2, Hut3, Hut4
    Step 7: OPEN O1 (on C1 at Old)
      Dark: Hut1, Hut2, Hut3, Hut4
    """
  with_tool(() => { expect outline_of(network, "C1") == expected })
}

test "an important building is moved if a lesser one can't otherwise be fed" with scenarios {
  network = """
    source North capacity 2000
    source East capacity 500
    source West capacity 400
    building Shed load 300 priority 4
    cable C1 from North to Shed rating 1000
    switch N1 on C1 at North closed
    switch S1 on C1 at Shed closed
    switch Tie between East and Shed open
    building Hospital load 400 priority 1
    switch HE between East and Hospital closed
    switch HW between West and Hospital open
    """
  expected = """
    DRAFT switching order to take C1 out of service
      Steps: 5
      Repair section: C1
      Isolated at: N1, S1
      Dark for a time: Shed, Hospital
      Left dark: (none)
    Step 1: OPEN HE (between East and Hospital)
      Dark: Hospital
    Step 2: CLOSE HW (between West and Hospital)
      Dark: (none)
    Step 3: OPEN S1 (on C1 at Shed)
      Dark: Shed
    Step 4: CLOSE Tie (between East and Shed)
      Dark: (none)
    Step 5: OPEN N1 (on C1 at North)
      Dark: (none)
    """
  with_tool(() => { expect outline_of(network, "C1") == expected })
}

test "room is made for a building before it's cut off" with scenarios {
  network = """
    source North capacity 2000
    source East capacity 1000
    source West capacity 1000
    building Hospital load 600 priority 1
    building Clinic load 200 priority 1
    building Data load 300 priority 1
    building Dorms load 400 priority 2
    cable C1 from North to Hospital rating 1000
    switch N1 on C1 at North closed
    switch H1 on C1 at Hospital closed
    switch Tie between East and Hospital open
    switch DE between East and Dorms closed
    switch Link between Dorms and Clinic closed
    switch On between Clinic and Data closed
    switch Spare between West and Data open
    """
  expected = """
    DRAFT switching order to take C1 out of service
      Steps: 5
      Repair section: C1
      Isolated at: N1, H1
      Dark for a time: Hospital, Clinic, Data
      Left dark: (none)
    Step 1: OPEN Link (between Dorms and Clinic)
      Dark: Clinic, Data
    Step 2: CLOSE Spare (between West and Data)
      Dark: (none)
    Step 3: OPEN H1 (on C1 at Hospital)
      Dark: Hospital
    Step 4: CLOSE Tie (between East and Hospital)
      Dark: (none)
    Step 5: OPEN N1 (on C1 at North)
      Dark: (none)
    """
  with_tool(() => { expect outline_of(network, "C1") == expected })
}

test "the buildings that start dark count toward the outage" with scenarios {
  network = """
    source North capacity 2000
    source East capacity 1000
    building Hospital load 600 priority 1
    building Labs load 200 priority 2
    building Annex load 100 priority 3
    bus Yard
    cable C1 from North to Hospital rating 1000
    switch N1 on C1 at North closed
    switch H1 on C1 at Hospital closed
    switch Tie between East and Hospital open
    switch Y1 between East and Yard open
    switch Y2 between Yard and Labs open
    switch A1 between East and Annex open
    """
  expected = """
    DRAFT switching order to take C1 out of service
      Steps: 6
      Repair section: C1
      Isolated at: N1, H1
      Dark for a time: Hospital
      Normally dark, switched on: Labs, Annex
      Left dark: (none)
    Step 1: CLOSE Y1 (between East and Yard)
      Dark: Labs, Annex
    Step 2: CLOSE Y2 (between Yard and Labs)
      Dark: Annex
    Step 3: CLOSE A1 (between East and Annex)
      Dark: (none)
    Step 4: OPEN H1 (on C1 at Hospital)
      Dark: Hospital
    Step 5: CLOSE Tie (between East and Hospital)
      Dark: (none)
    Step 6: OPEN N1 (on C1 at North)
      Dark: (none)
    """
  with_tool(() => { expect outline_of(network, "C1") == expected })
}

test "a further repair leaves the first cable off, whoever that leaves dark" with scenarios {
  with_tool(() => {
    expect run_command("- C5", input: campus_without_c2())
      == CommandResult { stdout: second_order() }
  })
}

const three_sheds = """
  source Main capacity 100
  building A load 1 priority 1
  building B load 1 priority 1
  building C load 1 priority 1
  cable ToA from Main to A rating 9
  cable ToB from Main to B rating 9
  cable ToC from Main to C rating 9
  switch SA on ToA at Main open
  switch SB on ToB at Main closed
  switch SC on ToC at Main open
  repair ToC
  repair ToA
  """

test "the other repairs are listed in the order of their cables, and their buildings stay dark"
    with scenarios {
  expected = """
    DRAFT switching order to take ToB out of service
      Steps: 1
      Repair section: B, ToB
      Isolated at: SB
      Still under repair: ToA, ToC
      Dark for a time: (none)
      Left dark: A, B, C
        A: it's in the repair section
        B: it's in the repair section
        C: it's in the repair section
    Step 1: OPEN SB (on ToB at Main)
      Dark: A, B, C
    """
  with_tool(() => { expect outline_of(three_sheds, "ToB") == expected })
}
