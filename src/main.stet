// practice --plan PLAN PROGRAM [ARGUMENT...]
//
// Runs a question-and-answer program under the time limits in a plan, and prints a statement of the
// time that was used.
import cli
import exec
import io
import system
import ./plan
import ./relay { Outcome }

// Runs a question-and-answer program under time limits.
data Options {
  plan: cli.File,        // a JSON file with the program's prompts and the allowances
  program: cli.Setting,  // the exercise to run
  arguments: cli.Rest,   // passed on to the program
}

Options is cli.Cli {
  plan as "-p --plan PLAN", program as "PROGRAM", arguments as "ARGUMENT"
}

fn report_error(exit_code: u8, message: Str) -> u8 {
  io.report(exit_code, "practice: {system.unquoted_line(message)}")
}

// Whether the program either ended well by itself, or came back from its save command.
fn went_well(outcome: Outcome) -> Bool {
  outcome.session.save is :prompted or outcome.exit is some(:exited(0))
}

fn main() -> u8 {
  options = cli.read<Options>("practice") catch e { return cli.report(e) }
  source = io.read(options.plan.path()) catch e { return report_error(2, e.unquoted()) }
  terms = plan.parse(source) catch e { return report_error(2, "{options.plan.text()}: {e}") }

  command = exec.any_program(options.program.setting(), options.arguments.texts())
  outcome = relay.run(terms, command) catch e {
    return report_error(2, "can't run {options.program.text()}: {e.reason}")
  }

  // Shells expect a program to end by the signal that it received. That happens when main returns.
  if outcome.signal is some(signal) { Signals.exit_with_signal(signal) }

  io.write_stdout(outcome.last_output) catch e {
    return report_error(3, "the statement was lost: {e}")
  }

  if went_well(outcome) { 0 } else { 1 }
}
