// The command: reads the network's file, and prints a switching order or the present loads.
import cli
import io
import system
import ./network { Network, PartId }
import ./network_file
import ./order
import ./planner { Plan }
import ./report
import ./search { Effort }
import ./section
import ./soundness
import ./supply

// Drafts the switch operations that take a cable out of service, and feed its buildings from other
// directions, or that put it back. Without a cable or --restore, shows the present loads.
data Options {
  network: cli.FileOrDash,  // the network's file, or - for standard input
  cable: Text?,             // the cable that needs repair
  restore: Bool,            // end the cable's repair, if one is named, and return toward normal
  save: cli.File?,          // also write the network as the order leaves it, to a new file
  full: Bool,               // show every load after each step, and not just those that changed
  effort: Effort = 20_000,  // give up on a search after trying about this many settings
} where save is none or restore or cable is not none, "--save needs a cable or --restore"

Options is cli.Cli { network as "NETWORK", cable as "CABLE" }

// Each way that a run can fail holds its message for the user.
type Failure = unsafe(Text) | bad_input(Text) | output_lost(Text)

fn read_text(file: cli.FileOrDash) -> Text {
  bytes = io.reader_or_stdin(file.path()).read_all() catch e { fail Failure.bad_input("{e}") }
  bytes.into_text() else fail Failure.bad_input("{file.text()} isn't UTF-8 text")
}

fn cable_named(network: Network, name: Str) -> PartId {
  claim if succeeds { is_cable_named(network, result, name) }

  network.parts.find_where(part => part.is_cable() and part.name == name)
    else fail Failure.bad_input("there's no cable named {name}")
}

spec fn is_cable_named(network: Network, id: PartId, name: Str) -> Bool {
  network.parts.get(id) is some(part) and part.kind is :cable(_) and part.name == name
}

fn plan_repair(network: Network, name: Str, effort: Effort) -> Plan {
  claim if succeeds { soundness.is_sound(network, result) }
  claim if succeeds {
    result.job is :repair(named)
      and named.cables is [cable]
      and is_cable_named(network, cable, name)
  }

  cable = cable_named(network, name)
  if network.parts[cable].is_under_repair {
    fail Failure.bad_input("{name} is already under repair")
  }

  planner.plan(network, cable, effort) catch section.TiedToSource(tied) {
    source = network.parts[tied.source].name
    fail Failure.unsafe("{name} can't be isolated: no switch can part it from {source}")
  }
}

fn plan_restoring(network: Network, name: Text?, effort: Effort) -> Plan {
  claim if succeeds { soundness.is_sound(network, result) }
  claim if succeeds {
    result.job is :restore(cable)
      and if name is some(named) {
        cable is some(id) and is_cable_named(network, id, named)
      } else {
        cable is none
      }
  }

  named = name else return planner.plan_restoring(network, none, effort)
  cable = cable_named(network, named)
  if not network.parts[cable].is_under_repair {
    fail Failure.bad_input("{named} isn't under repair")
  }

  planner.plan_restoring(network, cable, effort)
}

// What a run has to print, and the text for --save.
data Answer { output: Text, to_save: Text? = none }

fn answer(text: Str, network: Network, options: Options) -> Answer {
  plan = if options.restore {
    plan_restoring(network, options.cable, options.effort)
  } else if options.cable is some(cable) {
    plan_repair(network, cable, options.effort)
  } else {
    return Answer { output: report.state(network, order.starting_stage(network).supply) }
  }

  Answer {
    output: report.switching_order(
      network,
      plan,
      if options.full { :everything } else { :changes },
    ),
    to_save: options.save.map(_ => network_file.updated(text, plan.network_after(network))),
  }
}

fn unsafe_as_it_stands(reason: Str) -> Failure {
  :unsafe("the network is unsafe as it stands: {reason}")
}

fn failure_to_save(file: cli.File, e: io.Error) -> Failure {
  if e.reason is :exists {
    :bad_input("{file.text()} already exists")
  } else {
    :output_lost("the network can't be saved: {e}")
  }
}

// Saving would find this too, but only after a search that may be long.
fn check_is_new(file: cli.File) {
  exists = io.exists(file.path()) catch e { fail failure_to_save(file, e) }
  if exists { fail failure_to_save(file, io.error(file.path(), :exists)) }
}

fn print(output: Str) {
  io.with_stdout(add => add(output)) catch e {
    fail Failure.output_lost("the output is incomplete: {e.text()}")
  }
}

// No order is printed without its file, and no file is kept for an order that was lost.
fn save_and_print(file: cli.File, text: Str, output: Str) {
  io.save_new(file.path(), text) catch e {
    // A save that fails at its last sync has already put the file in place.
    if e.reason is not :exists and ((io.read_text(file.path()) == text) catch _ { false }) {
      unsave(file)
    }

    fail failure_to_save(file, e)
  }

  print(output) catch failure {
    unsave(file)
    fail failure
  }
}

fn unsave(file: cli.File) {
  io.remove(file.path()) catch e {
    fail Failure.output_lost("the order was lost, and its saved file can't be removed: {e}")
  }
}

fn run(options: Options) {
  if options.save is some(file) { check_is_new(file) }

  text = read_text(options.network)
  network = network_file.parse(text) catch mistake {
    fail Failure.bad_input("{options.network.text()}:{mistake.line}: {mistake.message}")
  }

  answered = answer(text, network, options) catch e {
    fail match e {
      supply.Hazard(hazard) => unsafe_as_it_stands(report.hazard(network, hazard))
      order.UnsafeRepair(repair) => unsafe_as_it_stands(report.unsafe_repair(network, repair))
      planner.StillLocked(locked) => Failure.unsafe(report.still_locked(network, locked))
      Failure(failure) => failure
    }
  }

  if options.save is some(file) and answered.to_save is some(to_save) {
    save_and_print(file, to_save, answered.output)
  } else {
    print(answered.output)
  }
}

fn report_error(exit_code: u8, message: Str) -> u8 {
  io.report(exit_code, "switching-order: {system.unquoted_line(message)}")
}

fn main() -> u8 {
  options = cli.read<Options>("switching-order") catch e { return cli.report(e) }
  run(options) catch failure {
    return match failure {
      :unsafe(message) => report_error(1, message)
      :bad_input(message) => report_error(2, message)
      :output_lost(message) => report_error(3, message)
    }
  }

  0
}
