// What the tests in this folder share. They run the real main on a simulated machine, with a
// scripted exercise.
import exec { Script, ScriptStep }
import sim
import tasks
import server/scenarios { HostProcess, start_command }
import /src/main

with scenarios

pub const one_minute = `"session_limit": "1m"`

pub const confirms = one_minute + `, "saved_message": "Saved"`

// Seconds of work, within the default `save_wait` of 30s.
pub type Work = Int where 0 <= it < 30

// An exercise that takes `delay` before each of its prompts, and expects these lines.
pub fn exercise(lines: [Text], delay: Duration = 0s) -> List<ScriptStep> {
  var steps = List<ScriptStep>()
  for index, line in lines {
    steps.append([:sleep(delay), :stdout("Q{index + 1}> "), :read_until("{line}\n")])
  }

  steps + [:stdout("Done.\n> "), :read_to_end]
}

// One script plays both the exercise and its leader, which first reports that it has started.
fn register(steps: [ScriptStep]) {
  started: List<ScriptStep> = [:stderr("\n")]
  Exec.register("/proc/self/exe", Script { steps: started + steps }, ["quiz"])
}

// Runs a session of the scripted exercise, in which `scene` plays the learner. `limits` are the
// plan's other fields. Tasks wake exactly on time, unless `may_wake_late`.
pub fn with_session(
  limits: Str,
  steps: [ScriptStep],
  prompt: Str = "> ",
  has_terminal: Bool = false,
  may_wake_late: Bool = false,
  scene: fn(HostProcess),
) {
  source = `{"prompts": ["` + prompt + `"], "save_command": "SAVE", ` + limits + "}"
  scenarios.run(main.main, autostart: false, files: [("plan", source)], () => {
    if not may_wake_late { sim.set_max_delay(0ms) }
    register(steps)
    scene(start_command("--plan plan quiz", has_terminal: has_terminal))
  })
}

pub fn wait(time: Duration) { _ = tasks.sleep(time) }

pub type Departure = time_runs_out | input_ends | signal_comes

pub fn depart(learner: HostProcess, departure: Departure) {
  match departure {
    :time_runs_out => {}
    :input_ends => learner.close_input()
    :signal_comes => learner.signal(:term)
  }
}

// Returns the statement's rows, with one space between words.
pub fn stated_rows(output: Str) -> List<Text> {
  statement = output.cut_text("\nStatement of time\n").1 else panic("there's no statement")
  statement.lines().filter(row => not row.is_blank()).map(row => row.words().list().join(" "))
}
