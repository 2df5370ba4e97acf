// Orders that end a repair, or just return toward normal.
import server/scenarios { CommandResult, run_command }
import ../main { outline_of, with_tool }
import ../samples { campus_without_c2, restoring_order, second_order }

test "restoring the example's cable returns everything to normal, at any effort" with scenarios {
  with_tool(() => {
    expect run_command("- C2 --restore", input: campus_without_c2())
      == CommandResult { stdout: restoring_order() }
    expect outline_of(campus_without_c2(), "C2 --restore --effort 1")
      .contains("Not at normal: (none)\n")
    expect run_command("- C2 --restore --full", input: campus_without_c2()).stdout
      .contains("4  (dark)\n  Dark: Gym\n")
  })
}

test "a return to normal stops short where normal no longer fits, or a switch is locked"
    with scenarios {
  network = """
    source North capacity 1000
    source South capacity 1500
    building Hospital load 600 priority 1
    building Labs load 450 priority 2  # was 300
    building Store load 100 priority 3
    switch H1 between North and Hospital open normally closed
    switch H2 between South and Hospital closed normally open
    switch L1 between North and Labs open normally closed
    switch L2 between South and Labs closed normally open
    switch T1 between North and Store open normally closed
    switch T2 between South and Store closed locked normally open
    """
  expected = """
    DRAFT switching order to return to normal
      Steps: 2
      Still under repair: (none)
      Not at normal: H1, H2, T1, T2
      Dark for a time: Labs
      Left dark: (none)

    Before switching
      Source or cable  Load kW  Limit kW  Fed by
      North                  0      1000  North
      South               1150      1500  South

      Building  Load kW  Priority  Fed by
      Hospital      600         1  South
      Labs          450         2  South
      Store         100         3  South

    Step 1: OPEN L2 (between South and Labs)
      Source or cable  Load kW  Limit kW  Fed by
      South                700      1500  South
      Dark: Labs

    Step 2: CLOSE L1 (between North and Labs)
      Source or cable  Load kW  Limit kW  Fed by
      North                450      1000  North
      Now fed by North: Labs
      Dark: (none)

    After switching
      Source or cable  Load kW  Limit kW  Fed by
      North                450      1000  North
      South                700      1500  South

      Building  Load kW  Priority  Fed by
      Hospital      600         1  South
      Labs          450         2  North
      Store         100         3  South

    """
  with_tool(() => {
    expect run_command("- --restore", input: network) == CommandResult { stdout: expected }
  })
}

test "a return to normal stops short where the normal positions join two sources" with scenarios {
  network = """
    source North capacity 500
    source South capacity 500
    source East capacity 500
    building Hall load 300 priority 1
    building Labs load 100 priority 2
    switch H1 between North and Hall open normally closed
    switch H2 between South and Hall closed
    switch L1 between North and Labs open normally closed
    switch L2 between East and Labs closed normally open
    """
  expected = """
    DRAFT switching order to return to normal
      Steps: 2
      Still under repair: (none)
      Not at normal: H1
      Dark for a time: Labs
      Left dark: (none)

    Before switching
      Source or cable  Load kW  Limit kW  Fed by
      North                  0       500  North
      South                300       500  South
      East                 100       500  East

      Building  Load kW  Priority  Fed by
      Hall          300         1  South
      Labs          100         2  East

    Step 1: OPEN L2 (between East and Labs)
      Source or cable  Load kW  Limit kW  Fed by
      East                   0       500  East
      Dark: Labs

    Step 2: CLOSE L1 (between North and Labs)
      Source or cable  Load kW  Limit kW  Fed by
      North                100       500  North
      Now fed by North: Labs
      Dark: (none)

    After switching
      Source or cable  Load kW  Limit kW  Fed by
      North                100       500  North
      South                300       500  South
      East                   0       500  East

      Building  Load kW  Priority  Fed by
      Hall          300         1  South
      Labs          100         2  North

    """
  with_tool(() => {
    expect run_command("- --restore", input: network) == CommandResult { stdout: expected }
  })
}

test "a section that two cables share stays dead until both are restored" with scenarios {
  network = """
    source Main capacity 9
    bus Joint
    building Shed load 1 priority 1
    cable First from Main to Joint rating 9
    cable Second from Joint to Shed rating 9
    switch S on First at Main open normally closed
    repair First
    """
  shared = """
    DRAFT switching order to put First back in service
      Steps: 0
      Still under repair: Second
      Not at normal: S
      Dark for a time: (none)
      Left dark: Shed
        Shed: it's in the repair section

    """
  with_tool(() => {
    expect outline_of(network + "\nrepair Second", "First --restore") == shared
    expect outline_of(network, "First --restore")
      .ends_with("Step 1: CLOSE S (on First at Main)\n  Dark: (none)")
  })
}

test "restoring one of a section's two cables takes no steps" with scenarios {
  network = """
    repair C2
    repair C1
    source North capacity 500
    bus Joint
    building Shed load 20 priority 4
    cable C1 from North to Joint rating 400
    cable C2 from Joint to Shed rating 400
    switch N1 on C1 at North open normally closed
    """
  expected = """
    DRAFT switching order to put C1 back in service
      Steps: 0
      Still under repair: C2
      Not at normal: N1
      Dark for a time: (none)
      Left dark: Shed
        Shed: it's in the repair section

    Before switching
      Source or cable  Load kW  Limit kW  Fed by
      North                  0       500  North
      C1                     0       400  (dead)
      C2                     0       400  (dead)

      Building  Load kW  Priority  Fed by
      Shed           20         4  (dark)

    After switching
      Source or cable  Load kW  Limit kW  Fed by
      North                  0       500  North
      C1                     0       400  (dead)
      C2                     0       400  (dead)

      Building  Load kW  Priority  Fed by
      Shed           20         4  (dark)

    """
  with_tool(() => {
    expect run_command("- C1 --restore", input: network) == CommandResult { stdout: expected }
  })
}

test "one of two repairs is ended, and the other's switches stay open" with scenarios {
  expected = """
    DRAFT switching order to put C2 back in service
      Steps: 3
      Still under repair: C5
      Not at normal: D1, Y2
      Dark for a time: (none)
      Left dark: Gym
        Gym: no other route reaches it

    Before switching
      Source or cable  Load kW  Limit kW  Fed by
      North                200      2000  North
      South                350      1500  South
      C1                   200      1600  North
      C2                     0      1600  (dead)
      C3                     0      1200  (dead)
      C4                   350      1450  South
      C5                     0      1200  (dead)
      Spare                  0      1200  (dead)

      Building  Load kW  Priority  Fed by
      Hospital      600         1  (dark)
      Labs          300         2  (dark)
      Dorms         350         2  South
      Library       200         3  North
      Gym           250         4  (dark)

    Step 1: CLOSE L2 (on C2 at Library)
      Source or cable  Load kW  Limit kW  Fed by
      C2                     0      1600  North
      Dark: Hospital, Labs, Gym

    Step 2: OPEN B2 (on Spare at Labs)
      No load changes.
      Dark: Hospital, Labs, Gym

    Step 3: CLOSE H1 (on C2 at Hospital)
      Source or cable  Load kW  Limit kW  Fed by
      North               1100      2000  North
      C1                  1100      1600  North
      C2                   900      1600  North
      C3                   300      1200  North
      Now fed by North: Hospital, Labs
      Dark: Gym

    After switching
      Source or cable  Load kW  Limit kW  Fed by
      North               1100      2000  North
      South                350      1500  South
      C1                  1100      1600  North
      C2                   900      1600  North
      C3                   300      1200  North
      C4                   350      1450  South
      C5                     0      1200  (dead)
      Spare                  0      1200  (dead)

      Building  Load kW  Priority  Fed by
      Hospital      600         1  North
      Labs          300         2  North
      Dorms         350         2  South
      Library       200         3  North
      Gym           250         4  (dark)

    """
  with_tool(() => {
    expect run_command("- C5 --save two.txt", input: campus_without_c2())
      == CommandResult { stdout: second_order() }
    expect run_command("two.txt C2 --restore") == CommandResult { stdout: expected }
  })
}
