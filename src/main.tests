// These tests run the real main on a simulated machine.
import server/scenarios { CommandResult, run_command, write_file }
import ./samples { campus_text }

fn with_tool(scene: fn()) { scenarios.run(main, autostart: false, scene) }

fn refusal(exit_code: u8, message: Str) -> CommandResult {
  CommandResult { exit_code, stderr: "switching-order: {message}\n" }
}

test "the present loads are shown" with scenarios {
  with_tool(() => {
    expect run_command("-", input: campus_text()) == CommandResult {
      stdout: """
        Source or cable  Load kW  Limit kW  Fed by
        North               1100      2000  North
        South                600      1500  South
        C1                  1100      1600  North
        C2                   900      1600  North
        C3                   300      1200  North
        C4                   600      1450  South
        C5                   250      1200  South
        Spare                  0      1200  (dead)

        Building  Load kW  Priority  Fed by
        Hospital      600         1  North
        Labs          300         2  North
        Dorms         350         2  South
        Library       200         3  North
        Gym           250         4  South

        """,
    }
  })
}

const dead_end = """
  source Main capacity 100
  building Shed load 10 priority 1
  cable C from Main to Shed rating 20
  """

test "an order shows the loads and the dark buildings after each step" with scenarios {
  with_tool(() => {
    write_file("campus", dead_end + "\nswitch S on C at Main closed")
    expect run_command("campus C") == CommandResult {
      stdout: """
        DRAFT switching order to take C out of service
          Steps: 1
          Repair section: Shed, C
          Isolated at: S
          Dark for a time: (none)
          Left dark: Shed
            Shed: it's in the repair section

        Before switching
          Source or cable  Load kW  Limit kW  Fed by
          Main                  10       100  Main
          C                     10        20  Main

          Building  Load kW  Priority  Fed by
          Shed           10         1  Main

        Step 1: OPEN S (on C at Main)
          Source or cable  Load kW  Limit kW  Fed by
          Main                   0       100  Main
          C                      0        20  (dead)
          Dark: Shed

        After switching
          Source or cable  Load kW  Limit kW  Fed by
          Main                   0       100  Main
          C                      0        20  (dead)

          Building  Load kW  Priority  Fed by
          Shed           10         1  (dark)

        """,
    }

    expect run_command("campus C --full").stdout.contains("1  (dark)\n  Dark: Shed\n")
  })
}

const example_order: [u8] = embed "../examples/campus-C2.txt"

test "the example's order drops the gym, and moves the hospital after one dark step"
    with scenarios {
  with_tool(() => {
    expect run_command("- C2", input: campus_text())
      == CommandResult { stdout: example_order.utf8_lossy() }
  })
}

test "a cable that's unknown, or can't be isolated, is refused" with scenarios {
  with_tool(() => {
    write_file("campus", dead_end)
    expect run_command("campus Shed") == refusal(2, "there's no cable named Shed")
    expect run_command("campus C")
      == refusal(1, "C can't be isolated: no switch can part it from Main")
  })
}

test "a network that's already unsafe is refused" with scenarios {
  arguments = each("-", "- C2")
  (extra, reason) = each(
    ("switch X between Labs and Gym closed", "the sources North and South are joined"),
    ("switch X between Dorms and Gym closed", "there's a closed loop through Yard, Dorms, Gym, C5"),
    (
      "building Pool load 6 priority 5\ncable X from Gym to Pool rating 5",
      "X carries 6 kW, and its limit is 5 kW",
    ),
  )
  with_tool(() => {
    expect run_command(arguments, input: campus_text() + extra)
      == refusal(1, "the network is unsafe as it stands: {reason}")
  })
}

test "a file that can't be read is refused" with scenarios {
  with_tool(() => {
    write_file("typo", "bus Yard\nbus Yard\n")
    write_file("binary", [u8(0xff)])
    expect run_command("missing") == refusal(2, "\"missing\": no such file or folder")
    expect run_command("typo") == refusal(2, "typo:2: the name Yard is already used on line 1")
    expect run_command("binary") == refusal(2, "binary isn't UTF-8 text")
  })
}

test "a dark building can't be listed as Dark: (none)" with scenarios {
  with_tool(() => {
    write_file("campus", dead_end.replace("Shed", "(none)") + "\nswitch S on C at Main closed")
    expect run_command("campus C")
      == refusal(2, "campus:2: (none) can't be a name, since the output uses it")
  })
}

test "no word that the output puts in place of a name can be a name" with scenarios {
  with_tool(() => {
    output = run_command("- C2", input: campus_text()).stdout
    markers = Set.of(
      output.words()
        .filter(word => word.starts_with("(") and word.ends_with(")"))
        .map(word => "{word}")
    )
    expect markers.size >= 3
    for marker in markers {
      expect run_command("-", input: "source {marker} capacity 5").exit_code == 2
    }
  })
}

fn summary_of(network: Str, arguments: Str) -> Text {
  printed = run_command("- {arguments}", input: network)
  expect (printed.exit_code, printed.stderr) == (0, "")
  printed.stdout.cut_text("\n\n").0
}

test "a lesser building is moved to make room, and not an important one" with scenarios {
  network = """
    source North capacity 2000
    source East capacity 800
    source West capacity 400
    building Labs load 300 priority 2
    cable C1 from North to Labs rating 1000
    switch N1 on C1 at North closed
    switch L1 on C1 at Labs closed
    switch Tie between East and Labs open
    building Hospital load 400 priority 1
    switch HE between East and Hospital closed
    switch HW between West and Hospital open
    building Store load 400 priority 3
    switch SE between East and Store closed
    switch SW between West and Store open
    """
  expected = """
    DRAFT switching order to take C1 out of service
      Steps: 5
      Repair section: C1
      Isolated at: N1, L1
      Dark for a time: Labs, Store
      Left dark: (none)
    """
  with_tool(() => { expect summary_of(network, "C1") == expected })
}

test "more steps are taken to spare an important building" with scenarios {
  network = """
    source North capacity 2000
    source East capacity 800
    source West capacity 400
    building Labs load 400 priority 2
    cable C1 from North to Labs rating 1000
    switch N1 on C1 at North closed
    switch L1 on C1 at Labs closed
    switch Tie between East and Labs open
    building Hospital load 400 priority 1
    switch HE between East and Hospital closed
    switch HW between West and Hospital open
    building Store load 200 priority 3
    switch SE between East and Store closed
    switch SW between West and Store open
    building Gym load 200 priority 4
    switch GE between East and Gym closed
    switch GW between West and Gym open
    """
  expected = """
    DRAFT switching order to take C1 out of service
      Steps: 7
      Repair section: C1
      Isolated at: N1, L1
      Dark for a time: Labs, Store, Gym
      Left dark: (none)
    """
  with_tool(() => { expect summary_of(network, "C1") == expected })
}

test "each hut is switched off, since going round them would interrupt a building" with scenarios {
  network = """
    source Old capacity 1000
    source Spare capacity 700
    bus Yard
    building Hospital load 600 priority 1
    building Labs load 100 priority 2
    building Hut1 load 25 priority 3
    building Hut2 load 25 priority 4
    building Hut3 load 25 priority 5
    building Hut4 load 25 priority 6
    cable C1 from Old to Hospital rating 1000
    switch O1 on C1 at Old closed
    switch H1 on C1 at Hospital closed
    switch Tie between Spare and Hospital open
    switch In between Spare and Yard closed
    switch Out between Yard and Labs closed
    switch Bypass between Spare and Labs open
    switch X1 between Yard and Hut1 closed
    switch X2 between Yard and Hut2 closed
    switch X3 between Yard and Hut3 closed
    switch X4 between Yard and Hut4 closed
    """
  expected = """
    DRAFT switching order to take C1 out of service
      Steps: 7
      Repair section: C1
      Isolated at: O1, H1
      Dark for a time: Hospital
      Left dark: Hut1, Hut2, Hut3, Hut4
        Hut1: there isn't the capacity
        Hut2: there isn't the capacity
        Hut3: there isn't the capacity
        Hut4: there isn't the capacity
    """
  with_tool(() => { expect summary_of(network, "C1") == expected })
}

test "an important building is moved if a lesser one can't otherwise be fed" with scenarios {
  network = """
    source North capacity 2000
    source East capacity 500
    source West capacity 400
    building Shed load 300 priority 4
    cable C1 from North to Shed rating 1000
    switch N1 on C1 at North closed
    switch S1 on C1 at Shed closed
    switch Tie between East and Shed open
    building Hospital load 400 priority 1
    switch HE between East and Hospital closed
    switch HW between West and Hospital open
    """
  expected = """
    DRAFT switching order to take C1 out of service
      Steps: 5
      Repair section: C1
      Isolated at: N1, S1
      Dark for a time: Shed, Hospital
      Left dark: (none)
    """
  with_tool(() => { expect summary_of(network, "C1") == expected })
}
