// These helpers run the real main on a simulated machine. The tests here cover the form of its
// output, and command/ has a file of tests for each other subject.
import server/scenarios { CommandResult, run_command, write_file }
import ./samples { campus_text }

pub fn with_tool(scene: fn()) { scenarios.run(main, autostart: false, scene) }

pub fn refusal(exit_code: u8, message: Str) -> CommandResult {
  CommandResult { exit_code, stderr: "switching-order: {message}\n" }
}

// The summary of an order, and each step with its dark list.
pub fn outline_of(network: Str, arguments: Str) -> Text {
  printed = run_command("- {arguments}", input: network)
  expect (printed.exit_code, printed.stderr) == (0, "")
  (summary, some(rest)) = printed.stdout.cut_text("\n\n") else panic("an order has several blocks")
  steps = rest.lines().filter(line => line.starts_with("Step ") or line.starts_with("  Dark: "))
  "{summary}\n{steps.join("\n")}"
}

pub const dead_end = """
  source Main capacity 100
  building Shed load 10 priority 1
  cable C from Main to Shed rating 20
  """

test "the present loads are shown" with scenarios {
  with_tool(() => {
    expect run_command("-", input: campus_text()) == CommandResult {
      stdout: """
        Source or cable  Load kW  Limit kW  Fed by
        North               1100      2000  North
        South                600      1500  South
        C1                  1100      1600  North
        C2                   900      1600  North
        C3                   300      1200  North
        C4                   600      1450  South
        C5                   250      1200  South
        Spare                  0      1200  (dead)

        Building  Load kW  Priority  Fed by
        Hospital      600         1  North
        Labs          300         2  North
        Dorms         350         2  South
        Library       200         3  North
        Gym           250         4  South

        """,
    }
  })
}

test "the loads are shown during a repair, from a file with Windows line endings" with scenarios {
  network = """
    repair C1
    source North capacity 500
    source South capacity 300
    building Hall load 300 priority 1 sensitive
    building Shed load 20 priority 4
    cable C1 from North to Shed rating 400
    cable C2 from South to Hall rating 300
    switch N1 on C1 at North open normally closed
    switch T1 between Shed and Hall open normally closed
    switch S1 on C2 at South closed normally open

    """
  expected = """
    Source or cable  Load kW  Limit kW  Fed by
    North                  0       500  North
    South                300       300  South
    C1                     0       400  (dead)
    C2                   300       300  South

    Building  Load kW  Priority  Fed by
    Hall          300         1  South
    Shed           20         4  (dark)

    """
  with_tool(() => {
    expect run_command("-", input: network.replace("\n", "\r\n"))
      == CommandResult { stdout: expected }
  })
}

test "an order shows the loads and the dark buildings after each step" with scenarios {
  with_tool(() => {
    write_file("campus", dead_end + "\nswitch S on C at Main closed")
    expect run_command("campus C") == CommandResult {
      stdout: """
        DRAFT switching order to take C out of service
          Steps: 1
          Repair section: Shed, C
          Isolated at: S
          Dark for a time: (none)
          Left dark: Shed
            Shed: it's in the repair section

        Before switching
          Source or cable  Load kW  Limit kW  Fed by
          Main                  10       100  Main
          C                     10        20  Main

          Building  Load kW  Priority  Fed by
          Shed           10         1  Main

        Step 1: OPEN S (on C at Main)
          Source or cable  Load kW  Limit kW  Fed by
          Main                   0       100  Main
          C                      0        20  (dead)
          Dark: Shed

        After switching
          Source or cable  Load kW  Limit kW  Fed by
          Main                   0       100  Main
          C                      0        20  (dead)

          Building  Load kW  Priority  Fed by
          Shed           10         1  (dark)

        """,
    }

    expect run_command("campus C --full").stdout.contains("1  (dark)\n  Dark: Shed\n")
  })
}

test "--full shows every load and building after each step" with scenarios {
  network = """
    source North capacity 1000
    source South capacity 500
    bus Yard
    building Dorms load 300 priority 2
    building Labs load 200 priority 2
    building Store load 100 priority 2
    cable C1 from North to Yard rating 1000
    switch N1 on C1 at North closed
    switch Y1 on C1 at Yard closed
    switch Tie between South and Yard open
    switch D1 between South and Dorms closed
    switch L1 between Yard and Labs closed
    switch T1 between Yard and Store closed
    """
  expected = """
    DRAFT switching order to take C1 out of service
      Steps: 4
      Repair section: C1
      Isolated at: N1, Y1
      Dark for a time: Store
      Left dark: Labs
        Labs: there isn't the capacity

    Before switching
      Source or cable  Load kW  Limit kW  Fed by
      North                300      1000  North
      South                300       500  South
      C1                   300      1000  North

      Building  Load kW  Priority  Fed by
      Dorms         300         2  South
      Labs          200         2  North
      Store         100         2  North

    Step 1: OPEN L1 (between Yard and Labs)
      Source or cable  Load kW  Limit kW  Fed by
      North                100      1000  North
      South                300       500  South
      C1                   100      1000  North

      Building  Load kW  Priority  Fed by
      Dorms         300         2  South
      Labs          200         2  (dark)
      Store         100         2  North
      Dark: Labs

    Step 2: OPEN Y1 (on C1 at Yard)
      Source or cable  Load kW  Limit kW  Fed by
      North                  0      1000  North
      South                300       500  South
      C1                     0      1000  North

      Building  Load kW  Priority  Fed by
      Dorms         300         2  South
      Labs          200         2  (dark)
      Store         100         2  (dark)
      Dark: Labs, Store

    Step 3: CLOSE Tie (between South and Yard)
      Source or cable  Load kW  Limit kW  Fed by
      North                  0      1000  North
      South                400       500  South
      C1                     0      1000  North

      Building  Load kW  Priority  Fed by
      Dorms         300         2  South
      Labs          200         2  (dark)
      Store         100         2  South
      Dark: Labs

    Step 4: OPEN N1 (on C1 at North)
      Source or cable  Load kW  Limit kW  Fed by
      North                  0      1000  North
      South                400       500  South
      C1                     0      1000  (dead)

      Building  Load kW  Priority  Fed by
      Dorms         300         2  South
      Labs          200         2  (dark)
      Store         100         2  South
      Dark: Labs

    After switching
      Source or cable  Load kW  Limit kW  Fed by
      North                  0      1000  North
      South                400       500  South
      C1                     0      1000  (dead)

      Building  Load kW  Priority  Fed by
      Dorms         300         2  South
      Labs          200         2  (dark)
      Store         100         2  South

    """
  with_tool(() => {
    expect run_command("- C1 --full", input: network) == CommandResult { stdout: expected }
  })
}
