// These tests run the real main on a simulated machine, with a scripted exercise.
import exec { Script, ScriptStep }
import unix { SignalKind }
import extra/tui
import server/scenarios { CommandResult, run_command }
import ./scenes/setup {
  Departure, Work, depart, exercise, one_minute, stated_rows, wait, with_session,
}

with scenarios

test "a session runs out of time, and the program is saved and stopped" {
  with_session(one_minute, exercise(["chien", "SAVE"], delay: 10m), learner => {
    wait(10m + 20s)
    learner.type_text("chien\n")
    expect learner.wait_for_exit(1h) == 0
    expect Exec.stdin_of(0) == "chien\nSAVE\n" and Exec.signals.has(:term)
    expect learner.stdout() == """
      [You have 1:00. The clock runs only while the program waits for you.]
      [Type /time to see what's left, or /quit to save and stop.]
      Q1> chien
      Q2>\u{20}
      [Warning: 0:10 left in the session.]
      Q2>\u{20}
      [The session is over: the session's time ran out.]
      Q2> SAVE
      Done.
      >\u{20}

      Statement of time
        Thinking         1:00.0 of 1:00.0 allowed
        Program delays   20:30.0 (not charged)
        Breaks           0:00.0 (not charged), 0 of 0 taken
        Total            21:30.0
        Ended because    the session's time ran out
        Save command     sent, and the program prompted again
        Program          stopped

      """
  })
}

test "an answer at the last moment is delivered, and a later one isn't" {
  with_session(one_minute, exercise(["chien", "SAVE"], delay: 10s), learner => {
    wait(70s)
    learner.type_text("chien\n")
    wait(10.1s)
    learner.type_text("chat\n")
    expect learner.wait_for_exit(1h) == 0
    expect Exec.stdin_of(0) == "chien\nSAVE\n"
  })
}

test "lines from a pipe are all delivered before the save" {
  with_session(one_minute, exercise(["un", "", "trois", "SAVE"], delay: 25s), learner => {
    learner.type_text("un\r\n\ntrois")
    learner.close_input()
    expect learner.wait_for_exit(1h) == 0
    expect Exec.stdin_of(0) == "un\n\ntrois\nSAVE\n"
    expect learner.stdout().contains("Thinking         0:00.0")
  })
}

test "a program that ends by itself isn't sent the save command" {
  with_session(one_minute, [:stdout("> "), :read_until("\n"), :stdout("Bye")], learner => {
    learner.type_text("un\n")
    expect learner.wait_for_exit(1s) == 0 and Exec.stdin_of(0) == "un\n"
    expect learner.stdout().contains("Bye\n[The session is over: the program ended.]")
  })
}

test "what a program leaves running has save_wait, which changes nothing but the delays" {
  (work, waited) = each((29s, "0:39.0"), (1h, "0:40.1"))
  steps: List<ScriptStep> = [
    :stdout("> "),
    :read_until("SAVE\n"),
    :sleep(10s),
    :stdout("> "),
    :stderr("exited 3\n"),
    :sleep(work),
  ]
  with_session(one_minute, steps, learner => {
    learner.type_text("/quit\n")
    expect learner.wait_for_exit(41s) == 1 and Exec.signals.has(:term) == (work > 30s)
    rows = stated_rows(learner.stdout())
    expect rows.has("Program delays {waited} (not charged)") and rows.has("Total {waited}")
    expect rows.has("Save command sent, and then the program ended")
    expect rows.has("Program exited with code 3")
  })
}

test "the program is saved if the screen is lost" {
  with_session(one_minute, exercise(["SAVE"], delay: 1s), learner => {
    learner.close_output()
    expect learner.wait_for_exit(35s) == 3 and Exec.stdin_of(0) == "SAVE\n"
  })
}

test "unused time is carried once, and a section's limit ends the session" {
  limits = `"session_limit": "1h", "sections": [`
    + `{"name": "Words", "heading": "PART 1", "limit": "5m"},`
    + `{"name": "Verbs", "heading": "PART 2", "limit": "1m", "carry_cap": "2m"},`
    + `{"name": "Essay", "heading": "PART 3", "limit": "9m"}]`
  var steps = List<ScriptStep>()
  for page in ["Name> ", "PART 1\n> ", "PART 2\n> ", "PART 2\n> "] {
    steps.append([:stdout(page), :read_until("\n")])
  }

  with_session(limits, steps, learner => {
    for _ in 0..3 {
      wait(30.03s)
      learner.type_text("oui\n")
    }

    expect learner.wait_for_exit(1h) == 0 and Exec.stdin_of(0) == "oui\noui\noui\nSAVE\n"
    expect learner.stdout().count("[Verbs") == 1
    expect learner.stdout().contains("[Verbs: you have 3:00, with 2:00 carried over.]")
    expect learner.stdout().ends_with("""
        Ended because    the section's time ran out
        Save command     sent, and then the program ended
        Program          exited with code 0

        Section                Limit  Carried in    Used  Carried out  Unused
        Words                 5:00.0      0:00.0  0:30.0       2:00.0  2:29.9
        Verbs                 1:00.0      2:00.0  3:00.0       0:00.0  0:00.0
        Essay                 9:00.0
        (before any section)                      0:30.0

      """)
  })
}

test "a new section doesn't promise more time than the session has left" {
  limits = `"session_limit": "100s", "sections": [`
    + `{"name": "Words", "heading": "PART 1", "limit": "95s"},`
    + `{"name": "Essay", "heading": "PART 2", "limit": "10m"}]`
  steps: List<ScriptStep> = [:stdout("PART 1\n> "), :read_until("oui\n"), :stdout("PART 2\n")]
  with_session(limits, steps + exercise(["SAVE"]), learner => {
    wait(92.03s)
    learner.type_text("oui\n")
    expect learner.wait_for_exit(39s) == 0
    expect learner.stdout().contains("[Essay: you have 0:08")
  })
}

test "a break stops the clock until it runs out" {
  limits = one_minute + `, "idle_limit": "40s", "breaks": {"count": 1, "length": "5m"}`
  with_session(limits, exercise(["SAVE"]), learner => {
    wait(10.03s)
    learner.type_text("/break\n")
    wait(5m + 20s)
    expect learner.stdout().ends_with("[The break is over.]\nQ1> ")
    learner.type_text("/break\n")
    expect learner.wait_for_exit(59s) is none and learner.wait_for_exit(2s) == 0
    expect learner.stdout().contains("[There's no break to take.]")
    expect learner.stdout().contains("Breaks           5:00.0 (not charged), 1 of 1 taken")
  })
}

test "a warning goes above the line that the learner is typing on" {
  with_session(one_minute, exercise(["SAVE"]), has_terminal: true, may_wake_late: true, learner => {
    wait(55s)
    var pane = tui.Pane.new(80, 24, 0)
    _ = pane.push(learner.terminal_output().bytes)
    expect pane.frame(0)
      .text()
      .trim_end()
      .ends_with("stop.]\n[Warning: 0:10 left in the session.]\nQ1>")
  })
}

type Numbers = List<u8> where it.size <= 4

test "at a terminal, just the lines that were entered are answers, however the session ends" (
  entered: Numbers,
  half_typed: u8?,
  departure: Departure,
) {
  set_time_limit(120s)
  answers = entered.map(number => "{number}")
  steps = exercise(answers + ["SAVE"])
  with_session(one_minute, steps, has_terminal: true, may_wake_late: true, learner => {
    lines = answers.map(answer => "{answer}\n").join("")
    learner.type_text(if half_typed is some(number) { "{lines}{number}" } else { lines })
    wait(10s)
    depart(learner, departure)
    expect learner.wait_for_exit(1h) is not none and Exec.stdin_of(0) == lines + "SAVE\n"
  })
}

test "/time counts as a sign of life, and /quit saves" {
  with_session(`"session_limit": "1h", "idle_limit": "1m"`, exercise(["SAVE"]), learner => {
    for _ in 0..3 {
      wait(50s)
      learner.type_text("/time\n")
    }

    learner.type_text("/quit\nchien\n")
    expect learner.wait_for_exit(31s) == 0 and Exec.stdin_of(0) == "SAVE\n"
    expect learner.stdout().contains("[57:31 left in the session.]")
    expect learner.stdout().contains("Ended because    you quit")
    expect learner.stdout().contains("after the session ended, and wasn't sent")
  })
}

test "a blank line doesn't stop the clock, if the plan says that it isn't an answer" {
  // This program skips blank lines without prompting again.
  with_session(`"session_limit": "3s", "blank_answers": false`, exercise(["SAVE"]), learner => {
    wait(100ms)
    learner.type_text("\n")
    wait(8s)
    expect learner.stdout().contains("[A blank line isn't an answer.]\nQ1> ")
    expect learner.stdout().contains("the session's time ran out")
    expect learner.wait_for_exit(1h) == 0 and Exec.stdin_of(0) == "SAVE\n"
  })
}

table Key   | text: Str | is_blank: Bool {
  space     | " "       | true
  tab       | "\t"      | true
  form_feed | "\u{c}"   | false
  no_break  | "\u{a0}"  | false
  letter    | "a"       | false
}

type Keys = List<Key> where it.size <= 3
type KeyedLines = List<Keys> where it.size <= 5

test "the program gets every line, except the blank ones if the plan turns them off" (
  typed: KeyedLines,
  blank_answers: Bool,
  is_busy: Bool,
) {
  set_time_limit(120s)
  var input = "", answers = List<Text>()
  for keys in typed {
    line = keys.map(key => key.text).join("")
    input.add("{line}\n")
    if blank_answers or not keys.all(key => key.is_blank) { answers.push(line) }
  }

  limits = one_minute + ", \"blank_answers\": {blank_answers}"
  with_session(limits, exercise(answers + ["SAVE"], delay: 1s), learner => {
    if not is_busy { wait(2s) }
    learner.type_text(input)
    learner.close_input()
    expect learner.wait_for_exit(1h) == 0
    expect Exec.stdin_of(0) == (answers + ["SAVE\n"]).join("\n")
    expect learner.stdout().count("[A blank line isn't an answer.]") == typed.size - answers.size
  })
}

test "/send gets past a prompt that the plan doesn't list" {
  pause: List<ScriptStep> = [:stdout("Press Enter"), :read_until("\n")]
  with_session(one_minute, pause + exercise(["SAVE"]), learner => {
    learner.type_text("/send\n\n")
    wait(1h)
    expect Exec.stdin_of(0) == "" and learner.stdout().contains("No line is waiting")
    learner.type_text("/send\n")
    expect learner.wait_for_exit(1h) == 0 and Exec.stdin_of(0) == "\nSAVE\n"
  })
}

test "/send on a busy program doesn't get the learner charged for its delay" {
  var steps = List<ScriptStep>()
  for (line, work) in [("un", 1s), ("deux", 4s)] {
    steps.append([:stdout("> "), :read_until("{line}\n"), :sleep(work)])
  }

  with_session(`"session_limit": "3s"`, steps + exercise(["SAVE"]), learner => {
    wait(100ms)
    learner.type_text("un\ndeux\n/send\n")
    wait(5.2s)
    learner.type_text("/quit\n")
    expect learner.wait_for_exit(1h) == 0 and Exec.stdin_of(0) == "un\ndeux\nSAVE\n"
    expect learner.stdout().contains("Thinking         0:00.2 of")
  })
}

test "/send waits until the program has printed nothing for save_wait, even on a break" {
  output = each("Working", "\u{1b}]0;Working\u{7}")
  steps: List<ScriptStep> = [:sleep(10s), :stdout(output), :read_to_end]
  with_session(one_minute + `, "breaks": {"count": 1, "length": "5m"}`, steps, learner => {
    wait(2.5s)
    learner.type_text("un\ndeux\n/send\n" + each("", "/break\n"))
    wait(17.6s)
    learner.type_text("/send\n")
    wait(19.8s)
    expect Exec.stdin_of(0) == ""
    wait(200ms)
    expect Exec.stdin_of(0) == "un\n"
    wait(1h)
    expect Exec.stdin_of(0) == "un\n"
    expect learner.stdout().lines().filter(line => line.contains("may be busy")) == [
      "[The program may be busy. The line goes in 0:28, unless it prompts first.]",
      "[The program may be busy. The line goes in 0:20, unless it prompts first.]",
    ]
  })
}

test "a prompt that /send answers before it has settled doesn't start the clock" {
  first: List<ScriptStep> = [:stdout("> "), :read_until("un\n")]

  // With so short a `save_wait`, the line is forced. Otherwise it waits for the prompt.
  limits = one_minute + each("", `, "save_wait": "5ms", "saved_message": "Done."`)
  with_session(limits, first + exercise(["SAVE"], delay: 10m), learner => {
    wait(10ms)
    learner.type_text("un\n/send\n")
    wait(10m + 30s)
    learner.type_text("/quit\n")
    expect learner.wait_for_exit(1h) == 0 and Exec.stdin_of(0) == "un\nSAVE\n"
    expect learner.stdout().contains("Thinking         0:29.9")
  })
}

// The program asks for a line, at a prompt that the plan may not list, and then works on it.
data Exchange { is_listed: Bool, work: Work, shows_progress: Bool }
type Exchanges = List<Exchange> where it.size <= 4
type Pauses = List<Work> where it.size <= 6

test "a learner who's always ahead of the program is never charged, whenever they type /send" (
  first: Work,
  exchanges: Exchanges,
  pauses: Pauses,
) {
  set_time_limit(120s)
  var steps: List<ScriptStep> = [:sleep(first * 1s + 900ms)], answers = ""
  for index, exchange in exchanges {
    answers.add("answer {index}\n")
    steps.push(:stdout(if exchange.is_listed { "Q> " } else { "Go on: " }))
    steps.append([:read_until("answer {index}\n"), :sleep(exchange.work * 1s)])
    if exchange.shows_progress { steps.push(:stdout("Marking\n")) }
    steps.push(:sleep(900ms))
  }

  // The limit is so short that a charge would end the session before it could be refunded.
  with_session(`"session_limit": "500ms"`, steps, learner => {
    learner.type_text(answers)
    for pause in pauses {
      if learner.wait_for_exit(pause * 1s) is not none { break }
      learner.type_text("/send\n")
    }

    for _ in exchanges {
      if learner.wait_for_exit(3m) is none { learner.type_text("/send\n") }
    }

    expect learner.wait_for_exit(3m) == 0 and Exec.stdin_of(0) == answers
    expect learner.stdout().contains("Thinking         0:00.0 of")
  })
}

test "a signal ends the session, after the answers and the save" {
  signal = each(SignalKind.term, SignalKind.int, SignalKind.hup, SignalKind.quit)
  with_session(one_minute, exercise(["un", "deux", "SAVE"], delay: 20s), learner => {
    wait(1s)
    learner.type_text("un\ndeux\n")
    learner.signal(signal)
    wait(1s)
    learner.signal(signal)
    expect learner.wait_for_exit(1h) == Int(signal.exit_code())
    expect Exec.stdin_of(0) == "un\ndeux\nSAVE\n"
    expect learner.stdout().contains("Ended because    it was interrupted")
  })
}

test "a session that can't start exits with 2" {
  good = `{"prompts": [">"], "save_command": "SAVE", "session_limit": "1m"}`
  scenarios.run(
    main,
    autostart: false,
    files: [
      ("good", good),
      ("bad", good.replace("1m", "0s")),
      ("vague", good.replace("}", `, "give_back": "yes"}`)),
    ],
    () => {
      Exec.register("/proc/self/exe", Script { steps: [:stderr("no such file or folder\n")] })
      for (arguments, message) in [
        ("--plan none quiz", "none: no such file or folder"),
        ("--plan bad quiz", `bad: "session_limit": must be more than 0s`),
        ("--plan vague quiz", `vague: "give_back": must be true or false`),
        ("--plan good quiz", "can't run quiz: no such file or folder"),
      ] {
        expect run_command(arguments)
          == CommandResult { exit_code: 2, stderr: "practice: {message}\n" }
      }
    },
  )
}

test "if the input can't be read, the program is saved and the statement says why" {
  with_session(one_minute, exercise(["SAVE"], delay: 1s), learner => {
    wait(1ms)
    simulate(replay: "short_reads(stdin, 1), error(Stdin.read, 1, failed(other))", () => {
      learner.type_text("un\ndeux\n")
      expect learner.wait_for_exit(3h) == 0
    })

    expect Exec.stdin_of(0) == "SAVE\n"
    expect learner.stdout().contains("Ended because    the input couldn't be read")
  })
}

test "whatever fails, the program gets nothing but the answers in order and then the save" {
  with_session(one_minute, exercise(["un", "deux", "SAVE"], delay: 1s), learner => {
    wait(1ms)
    simulate(() => {
      learner.type_text("un\ndeux\n")
      expect learner.wait_for_exit(3h) is not none
    })

    // Answers may only be missing before the save if they couldn't be read.
    sent = Exec.stdin_of(0)
    has_input_failed = Stdin.read.calls.any(call => call.result is some(:failed(_)))
    expect ["", "un\n", "un\ndeux\n", "un\ndeux\nSAVE\n"].has(sent)
      or (has_input_failed and ["SAVE\n", "un\nSAVE\n"].has(sent))
    expect not learner.stdout().contains("the input ended")
  })
}
