// Saving a program that is behind, after a forced line or in a backlog.
import exec { ScriptStep }
import server/scenarios
import ./setup { Work, confirms, one_minute, wait, with_session }

with scenarios

test "a line that /send forces on a busy program doesn't cut its save short" {
  steps: List<ScriptStep> = [
    :sleep(35s),
    :stdout("Q1> "),
    :read_until("un\n"),
    :sleep(5s),
    :stdout("Q2> "),
    :read_until("SAVE\n"),
    :sleep(5s),
    :stdout("Written.\n> "),
    :read_to_end,
  ]
  with_session(one_minute, steps, learner => {
    wait(30s)
    learner.type_text("un\n/send\n/quit\n")
    expect learner.wait_for_exit(41s) == 0 and learner.stdout().contains("Written.")
  })
}

test "a saved message that's printed for an earlier line doesn't cut the save short" {
  steps: List<ScriptStep> = [
    :sleep(35s),
    :stdout("Q1> "),
    :read_until("un\n"),
    :sleep(5s),
    :stdout("Saved your answer.\nQ2> "),
    :read_until("SAVE\n"),
    :sleep(5s),
    :stdout("Saved your work.\n> "),
    :read_to_end,
  ]
  with_session(confirms, steps, learner => {
    wait(30s)
    learner.type_text("un\n/send\n/quit\n")
    expect learner.wait_for_exit(16s) == 0 and learner.stdout().contains("Saved your work.")
  })
}

// What a program prints as soon as it has read a line, and then when it has dealt with it.
table Remark   | first: Str      | last: Str {
  nothing      | ""              | ""
  marking      | "Marking...\n"  | "Right.\n"
  like_prompts | "a -> b\n> c\n" | "d -> e\n"
}

// The line may be the learner's own save command.
data Marking { work: Work, remark: Remark, is_save: Bool }
type Markings = List<Marking> where it.size <= 6

// A program that prompts for each line, and marks it. Returns those lines too.
fn marking_each(markings: [Marking]) -> (List<ScriptStep>, Text) {
  var steps = List<ScriptStep>(), lines = ""
  for index, marking in markings {
    line = if marking.is_save { "SAVE\n" } else { "answer {index}\n" }
    lines.add(line)
    steps.append([:stdout("> "), :read_until(line), :stdout(marking.remark.first)])
    steps.append([:sleep(marking.work * 1s), :stdout(marking.remark.last)])
    if marking.is_save { steps.push(:stdout("\nSaved\n")) }
  }

  (steps, lines)
}

// Seconds of work, within twice the default `save_wait`.
type SlowWork = Int where 0 <= it < 60
type LineWork = List<Work> where it.size <= 4
type ForcedCount = Int where 0 <= it <= 2

// The program is busy while the learner types some lines and forces some through, and for `first`
// after they quit.
data Backlog { first: SlowWork, lines: LineWork, forced: ForcedCount, saving: Work }

test "a program that works through its lines is never stopped before it has saved" (
  backlog: Backlog,
  has_saved_message: Bool,
) {
  set_time_limit(120s)
  forcing = 31s
  (marking, answers) =
    marking_each(backlog.lines.map(work => Marking { work, remark: :nothing, is_save: false }))
  var steps = [ScriptStep.sleep(backlog.forced * forcing + backlog.first * 1s + 500ms)] + marking
  steps.append([:stdout("> "), :read_until("SAVE\n"), :sleep(backlog.saving * 1s)])
  steps.append([:stdout("Saved\n> "), :read_to_end])

  // Prompts with no work between them look like one. If that leaves too few for the lines that
  // went without a prompt, only the saved message can tell the wrapper that all went well.
  unprompted = if backlog.first < 30 { 0 } else { max(backlog.lines.size - backlog.forced, 0) + 1 }
  prompts = 1 + (backlog.lines + [backlog.saving]).count(work => work > 0)
  exit_code = if has_saved_message or prompts > unprompted { 0 } else { 1 }

  with_session(if has_saved_message { confirms } else { one_minute }, steps, learner => {
    learner.type_text(answers)
    for _ in 0..backlog.forced {
      learner.type_text("/send\n")
      wait(forcing)
    }

    learner.type_text("/quit\n")
    expect learner.wait_for_exit(1h) == exit_code
    expect Exec.stdin_of(0) == answers + "SAVE\n" and learner.stdout().contains("Saved\n")
  })
}

// A program that begins too late for the lines to wait, and marks them. Returns those lines too.
fn behind(markings: [Marking], asks_name: Bool) -> (List<ScriptStep>, Text) {
  (steps, lines) = marking_each(markings)
  if not asks_name { return ([ScriptStep.sleep(59s)] + steps, lines) }
  opening: List<ScriptStep> = [:stdout("Name? "), :read_until("Ann\n"), :sleep(29s)]
  (opening + steps, "Ann\n{lines}")
}

const slow_save: List<ScriptStep> = [
  :stdout("> "),
  :read_until("SAVE\n"),
  :stdout("Saving...\n"),
  :sleep(29s),
  :stdout("Saved it all\n> "),
  :read_to_end,
]

test "a program that's behind has save_wait over each line, whatever it prints" (
  markings: Markings,
  asks_name: Bool,
  is_tied: Bool,
  has_saved_message: Bool,
) {
  set_time_limit(120s)
  (steps, lines) = behind(markings, asks_name)
  limits = if has_saved_message { confirms } else { one_minute }
  prompt = if is_tied { `\n> ` } else { "> " }
  with_session(limits, steps + slow_save, prompt, learner => {
    learner.type_text("{lines}/quit\n")
    exit_code = learner.wait_for_exit(1h)
    expect exit_code is not none and learner.stdout().contains("Saved it all")
    expect Exec.stdin_of(0) == "{lines}SAVE\n"
    if has_saved_message { expect exit_code == 0 }
  })
}

// What a program that has gone wrong prints again and again.
table Failure     | output: Str | has_prompts: Bool {
  hangs           | ""          | false
  prints_dots     | "."         | false
  prompts         | "\n> "      | true
  prompts_briefly | "> Again\n" | true
}

test "a program that goes wrong in a backlog is stopped, and its save isn't confirmed" (
  markings: Markings,
  asks_name: Bool,
  failure: Failure,
) {
  set_time_limit(120s)
  (opening, lines) = behind(markings, asks_name)
  var steps = opening + [:stdout("> "), :read_until("lost\n"), :stdout("Marking...\n")]
  for _ in 0..60 { steps.append([:stdout(failure.output), :sleep(10s)]) }
  with_session(confirms, steps, learner => {
    learner.type_text("{lines}lost\n/quit\n")
    last_prompt = 59s + markings.sum(marking => marking.work) * 1s
    patience = if failure.has_prompts { (markings.size + 7) * 30s } else { last_prompt + 31s }
    expect learner.wait_for_exit(patience) == 1 and Exec.signals.has(:term)
  })
}

test "with no saved message, a prompt for each line and one more acknowledge the save" {
  (steps, lines) =
    behind(List.filled(3, Marking { work: 20, remark: :marking, is_save: false }), asks_name: false)
  (ending, exit_code) = each((slow_save, 0), (slow_save[..2] + [ScriptStep.read_to_end], 1))
  with_session(one_minute, steps + ending, learner => {
    learner.type_text("{lines}/quit\n")
    expect learner.wait_for_exit(1h) == exit_code
  })
}
