// /send, and what it costs.
import exec { ScriptStep }
import server/scenarios
import ./setup { Work, exercise, one_minute, wait, with_session }

with scenarios

test "/send gets past a prompt that the plan doesn't list" {
  pause: List<ScriptStep> = [:stdout("Press Enter"), :read_until("\n")]
  with_session(one_minute, pause + exercise(["SAVE"]), learner => {
    learner.type_text("/send\n\n")
    wait(1h)
    expect Exec.stdin_of(0) == "" and learner.stdout().contains("No line is waiting")
    learner.type_text("/send\n")
    expect learner.wait_for_exit(1h) == 0 and Exec.stdin_of(0) == "\nSAVE\n"
  })
}

test "/send on a busy program doesn't get the learner charged for its delay" {
  var steps = List<ScriptStep>()
  for (line, work) in [("un", 1s), ("deux", 4s)] {
    steps.append([:stdout("> "), :read_until("{line}\n"), :sleep(work)])
  }

  with_session(`"session_limit": "3s"`, steps + exercise(["SAVE"]), learner => {
    wait(100ms)
    learner.type_text("un\ndeux\n/send\n")
    wait(5.2s)
    learner.type_text("/quit\n")
    expect learner.wait_for_exit(1h) == 0 and Exec.stdin_of(0) == "un\ndeux\nSAVE\n"
    expect learner.stdout().contains("Thinking         0:00.2 of")
  })
}

test "/send waits until the program has printed nothing for save_wait, even on a break" {
  output = each("Working", "\u{1b}]0;Working\u{7}")
  steps: List<ScriptStep> = [:sleep(10s), :stdout(output), :read_to_end]
  with_session(one_minute + `, "breaks": {"count": 1, "length": "5m"}`, steps, learner => {
    wait(2.5s)
    learner.type_text("un\ndeux\n/send\n" + each("", "/break\n"))
    wait(17.6s)
    learner.type_text("/send\n")
    wait(19.8s)
    expect Exec.stdin_of(0) == ""
    wait(200ms)
    expect Exec.stdin_of(0) == "un\n"
    wait(1h)
    expect Exec.stdin_of(0) == "un\n"
    expect learner.stdout().lines().filter(line => line.contains("may be busy")) == [
      "[The program may be busy. The line goes in 0:28, unless it prompts first.]",
      "[The program may be busy. The line goes in 0:20, unless it prompts first.]",
    ]
  })
}

test "a prompt that /send answers before it has settled doesn't start the clock" {
  first: List<ScriptStep> = [:stdout("> "), :read_until("un\n")]

  // With so short a `save_wait`, the line is forced. Otherwise it waits for the prompt.
  limits = one_minute + each("", `, "save_wait": "5ms", "saved_message": "Done."`)
  with_session(limits, first + exercise(["SAVE"], delay: 10m), learner => {
    wait(10ms)
    learner.type_text("un\n/send\n")
    wait(10m + 30s)
    learner.type_text("/quit\n")
    expect learner.wait_for_exit(1h) == 0 and Exec.stdin_of(0) == "un\nSAVE\n"
    expect learner.stdout().contains("Thinking         0:29.9")
  })
}

// The program asks for a line, at a prompt that the plan may not list, and then works on it.
data Exchange { is_listed: Bool, work: Work, shows_progress: Bool }
type Exchanges = List<Exchange> where it.size <= 4
type Pauses = List<Work> where it.size <= 6

test "a learner who's always ahead of the program is never charged, whenever they type /send" (
  first: Work,
  exchanges: Exchanges,
  pauses: Pauses,
) {
  set_time_limit(120s)
  var steps: List<ScriptStep> = [:sleep(first * 1s + 900ms)], answers = ""
  for index, exchange in exchanges {
    answers.add("answer {index}\n")
    steps.push(:stdout(if exchange.is_listed { "Q> " } else { "Go on: " }))
    steps.append([:read_until("answer {index}\n"), :sleep(exchange.work * 1s)])
    if exchange.shows_progress { steps.push(:stdout("Marking\n")) }
    steps.push(:sleep(900ms))
  }

  // The limit is so short that a charge would end the session before it could be refunded.
  with_session(`"session_limit": "500ms"`, steps, learner => {
    learner.type_text(answers)
    for pause in pauses {
      if learner.wait_for_exit(pause * 1s) is not none { break }
      learner.type_text("/send\n")
    }

    for _ in exchanges {
      if learner.wait_for_exit(3m) is none { learner.type_text("/send\n") }
    }

    expect learner.wait_for_exit(3m) == 0 and Exec.stdin_of(0) == answers
    expect learner.stdout().contains("Thinking         0:00.0 of")
  })
}
