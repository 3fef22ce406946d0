// practice --plan PLAN PROGRAM [ARGUMENT...]
//
// Runs a question-and-answer program under the time limits in a plan, and prints a statement of the
// time that was used.
import cli
import exec
import io
import system
import tasks
import ./display { Display }
import ./leader
import ./plan { Plan }
import ./relay { Outcome }

// Runs a question-and-answer program under time limits.
data Options {
  plan: cli.File,        // a JSON file with the program's prompts and the allowances
  lead: Bool,            // only for the wrapper's own use
  program: cli.Setting,  // the exercise to run
  arguments: cli.Rest,   // passed on to the program
}

Options is cli.Cli {
  plan as "-p --plan PLAN", program as "PROGRAM", arguments as "ARGUMENT"
}

fn report_error(exit_code: u8, message: Str) -> u8 {
  io.report(exit_code, "practice: {system.unquoted_line(message)}")
}

// Whether all the signs are that the program finished, or saved the learner's work.
fn went_well(outcome: Outcome) -> Bool {
  save = outcome.session.save
  if save.stage is not :not_sent and save.confirmation is not :not_expected {
    return save.confirmation is :seen
  }

  save.stage is :prompted or outcome.fate is :ended(:exited(0))
}

fn run(terms: Plan, command: Command) -> u8 {
  outcome = relay.run(terms, command)

  // Shells expect a program to end by the signal that it received. That happens when main returns.
  if outcome.signal is some(signal) { Signals.exit_with_signal(signal) }
  if went_well(outcome) { 0 } else { 1 }
}

// Returns the command that starts a copy of the wrapper as the program's leader.
fn leader_command(options: Options) -> Command {
  words: List<Text> = ["--lead", "--plan={options.plan.text()}", "--", options.program.text()]
  exec.any_program("/proc/self/exe", words + options.arguments.texts())
}

pub fn main() -> u8 {
  options = cli.read<Options>("practice") catch e { return cli.report(e) }
  if options.lead {
    leader.run(exec.any_program(options.program.setting(), options.arguments.texts()))
    return 0
  }

  source = io.read(options.plan.path()) catch e { return report_error(2, e.unquoted()) }
  terms = plan.parse(source) catch e { return report_error(2, "{options.plan.text()}: {e}") }

  command = leader_command(options)
  with Display = display.OutputQueue.new() {
    (exit_code, _) = tasks.all(
      () => {
        code = run(terms, command) catch e {
          report_error(2, "can't run {options.program.text()}: {e.reason}")
        }

        Display.close()
        code
      },
      () => display.write_until_closed(),
    )
    if Display.status().is_lost {
      report_error(3, "the statement couldn't be written")
    } else {
      exit_code
    }
  }
}
