// These tests run the real main on a simulated machine.
import server/scenarios { CommandResult, run_command, write_file }

fn with_tool(scene: fn()) { scenarios.run(main, autostart: false, scene) }

fn refusal(exit_code: u8, message: Str) -> CommandResult {
  CommandResult { exit_code, stderr: "switching-order: {message}\n" }
}

test "a network is read from standard input" with scenarios {
  with_tool(() => {
    expect run_command("-", input: "bus Yard") == CommandResult { stdout: "Yard\n" }
  })
}

test "a file that can't be read is refused" with scenarios {
  with_tool(() => {
    write_file("typo", "bus Yard\nbus Yard\n")
    write_file("binary", [u8(0xff)])
    expect run_command("missing") == refusal(2, "\"missing\": no such file or folder")
    expect run_command("typo") == refusal(2, "typo:2: the name Yard is already used on line 1")
    expect run_command("binary") == refusal(2, "binary isn't UTF-8 text")
  })
}
