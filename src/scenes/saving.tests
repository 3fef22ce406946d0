// The save command, and what confirms or acknowledges it.
import exec { ScriptStep }
import server/scenarios
import ./setup { Departure, Work, confirms, depart, one_minute, wait, with_session }

with scenarios

test "a program that hangs is still sent the save command, and that's reported" {
  with_session(one_minute, [:stdout("> "), :read_to_end], learner => {
    expect learner.wait_for_exit(89s) is none and learner.wait_for_exit(2s) == 1
    expect Exec.stdin_of(0) == "SAVE\n"
    expect learner.stdout().contains("NOT ACKNOWLEDGED in time")
  })
}

test "a false prompt doesn't get the program stopped in mid-save" {
  var steps: List<ScriptStep> = [:stdout("> "), :sleep(300ms), :stdout("\n")]
  for (line, work) in [("un", 200ms), ("deux", 200ms), ("SAVE", 1s)] {
    steps.append([:stdout("> "), :read_until("{line}\n"), :sleep(work)])
  }

  steps.append([:stdout("Written.\n> "), :read_to_end])
  with_session(one_minute + `, "save_wait": "3s"`, steps, learner => {
    learner.type_text("un\ndeux\n/quit\n")
    expect learner.wait_for_exit(4s) == 0 and learner.stdout().contains("Written.")
  })
}

// The seconds between the prompts that a program shows as it saves, within the default `save_wait`.
type Gap = Int where 0 <= it <= 7
type Gaps = List<Gap> where it.size <= 4

test "however often it prompts, a program has all of save_wait to save in" (
  gaps: Gaps,
  departure: Departure,
  has_saved_message: Bool,
) {
  set_time_limit(120s)
  var steps: List<ScriptStep> = [:stdout("> "), :read_until("SAVE\n")]
  for gap in gaps { steps.append([:stdout("Saving> "), :sleep(gap * 1s)]) }
  steps.append([:sleep(30s - gaps.sum() * 1s), :stdout("\nSaved\n"), :read_to_end])
  with_session(if has_saved_message { confirms } else { one_minute }, steps, learner => {
    wait(10s)
    depart(learner, departure)
    expect learner.wait_for_exit(81s) is not none and learner.stdout().contains("\nSaved\n")
  })
}

test "with a saved message, the program isn't stopped at a prompt that comes before it" {
  steps: List<ScriptStep> = [
    :stdout("Saved earlier\n> "),
    :read_until("SAVE\n"),
    :stdout("Writing> "),
    :sleep(20s),
    :stdout("Saved\n> "),
    :read_to_end,
  ]
  with_session(confirms, steps, learner => {
    expect learner.wait_for_exit(79s) is none and Exec.signals.is_empty()
    expect learner.wait_for_exit(2s) == 0
    expect learner.stdout().contains("sent, and the program confirmed it")
  })
}

test "a save that isn't confirmed is reported, whether the program exits or prompts" {
  last_step = each(ScriptStep.sleep(1s), ScriptStep.read_to_end)
  with_session(
    confirms,
    [:stdout("> "), :read_until("\n"), :stdout("Disk full\n> "), last_step],
    learner => {
      expect learner.wait_for_exit(1h) == 1 and learner.stdout().contains("NOT CONFIRMED")
    },
  )
}

test "a failure that contains the saved message doesn't confirm the save" {
  with_session(
    one_minute + `, "saved_message": "SAVED"`,
    [:stdout("> "), :read_until("SAVE\n"), :stdout("DISK FULL: NOT SAVED\n> "), :read_to_end],
    learner => {
      expect learner.wait_for_exit(1h) == 1
        and learner.stdout().contains("sent twice, but NOT CONFIRMED")
    },
  )
}

test "a plan can tell the saved message from a failure that contains it" {
  (reply, exit_code) = each(("SAVED", 0), ("Disk full: NOT SAVED", 1), ("SAVED 0 OF 4", 1))
  with_session(
    one_minute + `, "saved_message": "\nSAVED\n"`,
    [:stdout("> "), :read_until("SAVE\n"), :stdout("{reply}\n> "), :read_to_end],
    learner => {
      expect learner.wait_for_exit(1h) == exit_code
      expect learner.stdout().contains("NOT CONFIRMED") == (exit_code == 1)
    },
  )
}

// What a program may do with a save command.
table Reaction | output: Str     | saves: Bool | rests_at_prompt: Bool {
  save         | "Saved\n> "     | true        | true
  ask_again    | "> "            | false       | true
  refuse       | "Disk full\n> " | false       | true
  ask_unlisted | "Go on: "       | false       | false
  work_on      | "> Working\n"   | false       | false
  stay_silent  | ""              | false       | false
}

data Attempt { work: Work, reaction: Reaction }

test "the save command goes again just if it's unconfirmed at a prompt, and nothing else does" (
  attempts: [Attempt; 2],
  has_saved_message: Bool,
) {
  set_time_limit(120s)
  var steps: List<ScriptStep> = [:stdout("> ")]
  for attempt in attempts {
    steps.append([:read_until("SAVE\n"), :sleep(attempt.work * 1s)])
    steps.push(:stdout(attempt.reaction.output))
  }

  steps.push(:read_to_end)
  first = attempts[0].reaction
  is_repeated = has_saved_message and first.rests_at_prompt and not first.saves
  with_session(if has_saved_message { confirms } else { one_minute }, steps, learner => {
    wait(1s)
    learner.type_text("/quit\nlate\n/send\n")
    wait(30s - 1ms)
    expect Exec.stdin_of(0) == "SAVE\n"
    if is_repeated {
      second = attempts[1]
      (time, exit_code, outcome) = if second.reaction.saves {
        (second.work * 1s, 0, "sent twice, and the program confirmed it")
      } else {
        (30s, 1, "sent twice, but NOT CONFIRMED")
      }

      expect learner.wait_for_exit(time) is none and learner.wait_for_exit(1s) == exit_code
      expect Exec.stdin_of(0) == "SAVE\nSAVE\n" and learner.stdout().contains(outcome)
    } else {
      expect learner.wait_for_exit(1s) == if first.rests_at_prompt { 0 } else { 1 }
      expect Exec.stdin_of(0) == "SAVE\n" and not learner.stdout().contains("twice")
    }
  })
}
