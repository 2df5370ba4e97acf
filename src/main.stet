// The command: reads the network's file, and prints its loads.
import cli
import io
import system
import ./network_file
import ./report
import ./supply

// Shows the loads in a power network.
data Options {
  network: cli.FileOrDash,  // the network's file, or - for standard input
}

Options is cli.Cli { network as "NETWORK" }

// Each way that a run can fail holds its message for the user.
type Failure = unsafe(Text) | bad_input(Text) | output_lost(Text)

fn read_text(file: cli.FileOrDash) -> Text {
  bytes = io.reader_or_stdin(file.path()).read_all() catch e { fail Failure.bad_input("{e}") }
  bytes.into_text() else fail Failure.bad_input("{file.text()} isn't UTF-8 text")
}

fn run(options: Options) {
  text = read_text(options.network)
  network = network_file.parse(text) catch mistake {
    fail Failure.bad_input("{options.network.text()}:{mistake.line}: {mistake.message}")
  }

  start = supply.of(network, network.starting_positions()) catch hazard {
    fail Failure.unsafe("the network is unsafe as it stands: {report.hazard(network, hazard)}")
  }

  output = report.state(network, start)
  io.with_stdout(add => add(output)) catch e {
    fail Failure.output_lost("the output is incomplete: {e.text()}")
  }
}

fn report_error(exit_code: u8, message: Str) -> u8 {
  io.report(exit_code, "switching-order: {system.unquoted_line(message)}")
}

fn main() -> u8 {
  options = cli.read<Options>("switching-order") catch e { return cli.report(e) }
  run(options) catch failure {
    return match failure {
      :unsafe(message) => report_error(1, message)
      :bad_input(message) => report_error(2, message)
      :output_lost(message) => report_error(3, message)
    }
  }

  0
}
