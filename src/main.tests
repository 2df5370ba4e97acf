// These helpers run the real main on a simulated machine. The tests here cover the form of its
// output, and command/ has a file of tests for each other subject.
import server/scenarios { CommandResult, run_command, write_file }
import ./samples { campus_text }

pub fn with_tool(scene: fn()) { scenarios.run(main, autostart: false, scene) }

pub fn refusal(exit_code: u8, message: Str) -> CommandResult {
  CommandResult { exit_code, stderr: "switching-order: {message}\n" }
}

// The summary of an order, and each step with its dark list.
pub fn outline_of(network: Str, arguments: Str) -> Text {
  printed = run_command("- {arguments}", input: network)
  expect (printed.exit_code, printed.stderr) == (0, "")
  (summary, some(rest)) = printed.stdout.cut_text("\n\n") else panic("an order has several blocks")
  steps = rest.lines().filter(line => line.starts_with("Step ") or line.starts_with("  Dark: "))
  "{summary}\n{steps.join("\n")}"
}

pub const dead_end = """
  source Main capacity 100
  building Shed load 10 priority 1
  cable C from Main to Shed rating 20
  """

test "the present loads are shown" with scenarios {
  with_tool(() => {
    expect run_command("-", input: campus_text()) == CommandResult {
      stdout: """
        Source or cable  Load kW  Limit kW  Fed by
        North               1100      2000  North
        South                600      1500  South
        C1                  1100      1600  North
        C2                   900      1600  North
        C3                   300      1200  North
        C4                   600      1450  South
        C5                   250      1200  South
        Spare                  0      1200  (dead)

        Building  Load kW  Priority  Fed by
        Hospital      600         1  North
        Labs          300         2  North
        Dorms         350         2  South
        Library       200         3  North
        Gym           250         4  South

        """,
    }
  })
}

test "an order shows the loads and the dark buildings after each step" with scenarios {
  with_tool(() => {
    write_file("campus", dead_end + "\nswitch S on C at Main closed")
    expect run_command("campus C") == CommandResult {
      stdout: """
        DRAFT switching order to take C out of service
          Steps: 1
          Repair section: Shed, C
          Isolated at: S
          Dark for a time: (none)
          Left dark: Shed
            Shed: it's in the repair section

        Before switching
          Source or cable  Load kW  Limit kW  Fed by
          Main                  10       100  Main
          C                     10        20  Main

          Building  Load kW  Priority  Fed by
          Shed           10         1  Main

        Step 1: OPEN S (on C at Main)
          Source or cable  Load kW  Limit kW  Fed by
          Main                   0       100  Main
          C                      0        20  (dead)
          Dark: Shed

        After switching
          Source or cable  Load kW  Limit kW  Fed by
          Main                   0       100  Main
          C                      0        20  (dead)

          Building  Load kW  Priority  Fed by
          Shed           10         1  (dark)

        """,
    }

    expect run_command("campus C --full").stdout.contains("1  (dark)\n  Dark: Shed\n")
  })
}
