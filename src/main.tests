// These tests run the real main on a simulated machine, with a scripted exercise.
import exec { Script, ScriptStep }
import unix { SignalKind }
import extra/tui
import server/scenarios { CommandResult, run_command }
import /src/model { BreakTerms, SectionTerms, Story, Terms }
import ./scenes/setup {
  Departure, Work, confirms, depart, exercise, one_minute, stated_rows, wait, with_session,
}

with scenarios

test "a session runs out of time, and the program is saved and stopped" {
  with_session(one_minute, exercise(["chien", "SAVE"], delay: 10m), learner => {
    wait(10m + 20s)
    learner.type_text("chien\n")
    expect learner.wait_for_exit(1h) == 0
    expect Exec.stdin_of(0) == "chien\nSAVE\n" and Exec.signals.has(:term)
    expect learner.stdout() == """
      [You have 1:00. The clock runs only while the program waits for you.]
      [Type /time to see what's left, or /quit to save and stop.]
      Q1> chien
      Q2>\u{20}
      [Warning: 0:10 left in the session.]
      Q2>\u{20}
      [The session is over: the session's time ran out.]
      Q2> SAVE
      Done.
      >\u{20}

      Statement of time
        Thinking         1:00.0 of 1:00.0 allowed
        Program delays   20:30.0 (not charged)
        Breaks           0:00.0 (not charged), 0 of 0 taken
        Total            21:30.0
        Ended because    the session's time ran out
        Save command     sent, and the program prompted again
        Program          stopped

      """
  })
}

test "an answer at the last moment is delivered, and a later one isn't" {
  with_session(one_minute, exercise(["chien", "SAVE"], delay: 10s), learner => {
    wait(70s)
    learner.type_text("chien\n")
    wait(10.1s)
    learner.type_text("chat\n")
    expect learner.wait_for_exit(1h) == 0
    expect Exec.stdin_of(0) == "chien\nSAVE\n"
  })
}

test "lines from a pipe are all delivered before the save" {
  with_session(one_minute, exercise(["un", "", "trois", "SAVE"], delay: 25s), learner => {
    learner.type_text("un\r\n\ntrois")
    learner.close_input()
    expect learner.wait_for_exit(1h) == 0
    expect Exec.stdin_of(0) == "un\n\ntrois\nSAVE\n"
    expect learner.stdout().contains("Thinking         0:00.0")
  })
}

test "a program that ends by itself isn't sent the save command" {
  with_session(one_minute, [:stdout("> "), :read_until("\n"), :stdout("Bye")], learner => {
    learner.type_text("un\n")
    expect learner.wait_for_exit(1s) == 0 and Exec.stdin_of(0) == "un\n"
    expect learner.stdout().contains("Bye\n[The session is over: the program ended.]")
  })
}

test "what a program leaves running has save_wait, which changes nothing but the delays" {
  (work, waited) = each((29s, "0:39.0"), (1h, "0:40.1"))
  steps: List<ScriptStep> = [
    :stdout("> "),
    :read_until("SAVE\n"),
    :sleep(10s),
    :stdout("> "),
    :stderr("exited 3\n"),
    :sleep(work),
  ]
  with_session(one_minute, steps, learner => {
    learner.type_text("/quit\n")
    expect learner.wait_for_exit(41s) == 1 and Exec.signals.has(:term) == (work > 30s)
    rows = stated_rows(learner.stdout())
    expect rows.has("Program delays {waited} (not charged)") and rows.has("Total {waited}")
    expect rows.has("Save command sent, and then the program ended")
    expect rows.has("Program exited with code 3")
  })
}

test "the program is saved if the screen is lost" {
  with_session(one_minute, exercise(["SAVE"], delay: 1s), learner => {
    learner.close_output()
    expect learner.wait_for_exit(35s) == 3 and Exec.stdin_of(0) == "SAVE\n"
  })
}

test "unused time is carried once, and a section's limit ends the session" {
  limits = `"session_limit": "1h", "sections": [`
    + `{"name": "Words", "heading": "PART 1", "limit": "5m"},`
    + `{"name": "Verbs", "heading": "PART 2", "limit": "1m", "carry_cap": "2m"},`
    + `{"name": "Essay", "heading": "PART 3", "limit": "9m"}]`
  var steps = List<ScriptStep>()
  for page in ["Name> ", "PART 1\n> ", "PART 2\n> ", "PART 2\n> "] {
    steps.append([:stdout(page), :read_until("\n")])
  }

  with_session(limits, steps, learner => {
    for _ in 0..3 {
      wait(30.03s)
      learner.type_text("oui\n")
    }

    expect learner.wait_for_exit(1h) == 0 and Exec.stdin_of(0) == "oui\noui\noui\nSAVE\n"
    expect learner.stdout().count("[Verbs") == 1
    expect learner.stdout().contains("[Verbs: you have 3:00, with 2:00 carried over.]")
    expect learner.stdout().ends_with("""
        Ended because    the section's time ran out
        Save command     sent, and then the program ended
        Program          exited with code 0

        Section                Limit  Carried in    Used  Carried out  Unused
        Words                 5:00.0      0:00.0  0:30.0       2:00.0  2:29.9
        Verbs                 1:00.0      2:00.0  3:00.0       0:00.0  0:00.0
        Essay                 9:00.0
        (before any section)                      0:30.0

      """)
  })
}

test "a new section doesn't promise more time than the session has left" {
  limits = `"session_limit": "100s", "sections": [`
    + `{"name": "Words", "heading": "PART 1", "limit": "95s"},`
    + `{"name": "Essay", "heading": "PART 2", "limit": "10m"}]`
  steps: List<ScriptStep> = [:stdout("PART 1\n> "), :read_until("oui\n"), :stdout("PART 2\n")]
  with_session(limits, steps + exercise(["SAVE"]), learner => {
    wait(92.03s)
    learner.type_text("oui\n")
    expect learner.wait_for_exit(39s) == 0
    expect learner.stdout().contains("[Essay: you have 0:08")
  })
}

test "a break stops the clock until it runs out" {
  limits = one_minute + `, "idle_limit": "40s", "breaks": {"count": 1, "length": "5m"}`
  with_session(limits, exercise(["SAVE"]), learner => {
    wait(10.03s)
    learner.type_text("/break\n")
    wait(5m + 20s)
    expect learner.stdout().ends_with("[The break is over.]\nQ1> ")
    learner.type_text("/break\n")
    expect learner.wait_for_exit(59s) is none and learner.wait_for_exit(2s) == 0
    expect learner.stdout().contains("[There's no break to take.]")
    expect learner.stdout().contains("Breaks           5:00.0 (not charged), 1 of 1 taken")
  })
}

test "a warning goes above the line that the learner is typing on" {
  with_session(one_minute, exercise(["SAVE"]), has_terminal: true, may_wake_late: true, learner => {
    wait(55s)
    var pane = tui.Pane.new(80, 24, 0)
    _ = pane.push(learner.terminal_output().bytes)
    expect pane.frame(0)
      .text()
      .trim_end()
      .ends_with("stop.]\n[Warning: 0:10 left in the session.]\nQ1>")
  })
}

type Numbers = List<u8> where it.size <= 4

test "at a terminal, just the lines that were entered are answers, however the session ends" (
  entered: Numbers,
  half_typed: u8?,
  departure: Departure,
) {
  set_time_limit(120s)
  answers = entered.map(number => "{number}")
  steps = exercise(answers + ["SAVE"])
  with_session(one_minute, steps, has_terminal: true, may_wake_late: true, learner => {
    lines = answers.map(answer => "{answer}\n").join("")
    learner.type_text(if half_typed is some(number) { "{lines}{number}" } else { lines })
    wait(10s)
    depart(learner, departure)
    expect learner.wait_for_exit(1h) is not none and Exec.stdin_of(0) == lines + "SAVE\n"
  })
}

test "/time counts as a sign of life, and /quit saves" {
  with_session(`"session_limit": "1h", "idle_limit": "1m"`, exercise(["SAVE"]), learner => {
    for _ in 0..3 {
      wait(50s)
      learner.type_text("/time\n")
    }

    learner.type_text("/quit\nchien\n")
    expect learner.wait_for_exit(31s) == 0 and Exec.stdin_of(0) == "SAVE\n"
    expect learner.stdout().contains("[57:31 left in the session.]")
    expect learner.stdout().contains("Ended because    you quit")
    expect learner.stdout().contains("after the session ended, and wasn't sent")
  })
}

test "a blank line doesn't stop the clock, if the plan says that it isn't an answer" {
  // This program skips blank lines without prompting again.
  with_session(`"session_limit": "3s", "blank_answers": false`, exercise(["SAVE"]), learner => {
    wait(100ms)
    learner.type_text("\n")
    wait(8s)
    expect learner.stdout().contains("[A blank line isn't an answer.]\nQ1> ")
    expect learner.stdout().contains("the session's time ran out")
    expect learner.wait_for_exit(1h) == 0 and Exec.stdin_of(0) == "SAVE\n"
  })
}

table Key   | text: Str | is_blank: Bool {
  space     | " "       | true
  tab       | "\t"      | true
  form_feed | "\u{c}"   | false
  no_break  | "\u{a0}"  | false
  letter    | "a"       | false
}

type Keys = List<Key> where it.size <= 3
type KeyedLines = List<Keys> where it.size <= 5

test "the program gets every line, except the blank ones if the plan turns them off" (
  typed: KeyedLines,
  blank_answers: Bool,
  is_busy: Bool,
) {
  set_time_limit(120s)
  var input = "", answers = List<Text>()
  for keys in typed {
    line = keys.map(key => key.text).join("")
    input.add("{line}\n")
    if blank_answers or not keys.all(key => key.is_blank) { answers.push(line) }
  }

  limits = one_minute + ", \"blank_answers\": {blank_answers}"
  with_session(limits, exercise(answers + ["SAVE"], delay: 1s), learner => {
    if not is_busy { wait(2s) }
    learner.type_text(input)
    learner.close_input()
    expect learner.wait_for_exit(1h) == 0
    expect Exec.stdin_of(0) == (answers + ["SAVE\n"]).join("\n")
    expect learner.stdout().count("[A blank line isn't an answer.]") == typed.size - answers.size
  })
}

test "/send gets past a prompt that the plan doesn't list" {
  pause: List<ScriptStep> = [:stdout("Press Enter"), :read_until("\n")]
  with_session(one_minute, pause + exercise(["SAVE"]), learner => {
    learner.type_text("/send\n\n")
    wait(1h)
    expect Exec.stdin_of(0) == "" and learner.stdout().contains("No line is waiting")
    learner.type_text("/send\n")
    expect learner.wait_for_exit(1h) == 0 and Exec.stdin_of(0) == "\nSAVE\n"
  })
}

test "/send on a busy program doesn't get the learner charged for its delay" {
  var steps = List<ScriptStep>()
  for (line, work) in [("un", 1s), ("deux", 4s)] {
    steps.append([:stdout("> "), :read_until("{line}\n"), :sleep(work)])
  }

  with_session(`"session_limit": "3s"`, steps + exercise(["SAVE"]), learner => {
    wait(100ms)
    learner.type_text("un\ndeux\n/send\n")
    wait(5.2s)
    learner.type_text("/quit\n")
    expect learner.wait_for_exit(1h) == 0 and Exec.stdin_of(0) == "un\ndeux\nSAVE\n"
    expect learner.stdout().contains("Thinking         0:00.2 of")
  })
}

test "/send waits until the program has printed nothing for save_wait, even on a break" {
  output = each("Working", "\u{1b}]0;Working\u{7}")
  steps: List<ScriptStep> = [:sleep(10s), :stdout(output), :read_to_end]
  with_session(one_minute + `, "breaks": {"count": 1, "length": "5m"}`, steps, learner => {
    wait(2.5s)
    learner.type_text("un\ndeux\n/send\n" + each("", "/break\n"))
    wait(17.6s)
    learner.type_text("/send\n")
    wait(19.8s)
    expect Exec.stdin_of(0) == ""
    wait(200ms)
    expect Exec.stdin_of(0) == "un\n"
    wait(1h)
    expect Exec.stdin_of(0) == "un\n"
    expect learner.stdout().lines().filter(line => line.contains("may be busy")) == [
      "[The program may be busy. The line goes in 0:28, unless it prompts first.]",
      "[The program may be busy. The line goes in 0:20, unless it prompts first.]",
    ]
  })
}

test "a prompt that /send answers before it has settled doesn't start the clock" {
  first: List<ScriptStep> = [:stdout("> "), :read_until("un\n")]

  // With so short a `save_wait`, the line is forced. Otherwise it waits for the prompt.
  limits = one_minute + each("", `, "save_wait": "5ms", "saved_message": "Done."`)
  with_session(limits, first + exercise(["SAVE"], delay: 10m), learner => {
    wait(10ms)
    learner.type_text("un\n/send\n")
    wait(10m + 30s)
    learner.type_text("/quit\n")
    expect learner.wait_for_exit(1h) == 0 and Exec.stdin_of(0) == "un\nSAVE\n"
    expect learner.stdout().contains("Thinking         0:29.9")
  })
}

// The program asks for a line, at a prompt that the plan may not list, and then works on it.
data Exchange { is_listed: Bool, work: Work, shows_progress: Bool }
type Exchanges = List<Exchange> where it.size <= 4
type Pauses = List<Work> where it.size <= 6

test "a learner who's always ahead of the program is never charged, whenever they type /send" (
  first: Work,
  exchanges: Exchanges,
  pauses: Pauses,
) {
  set_time_limit(120s)
  var steps: List<ScriptStep> = [:sleep(first * 1s + 900ms)], answers = ""
  for index, exchange in exchanges {
    answers.add("answer {index}\n")
    steps.push(:stdout(if exchange.is_listed { "Q> " } else { "Go on: " }))
    steps.append([:read_until("answer {index}\n"), :sleep(exchange.work * 1s)])
    if exchange.shows_progress { steps.push(:stdout("Marking\n")) }
    steps.push(:sleep(900ms))
  }

  // The limit is so short that a charge would end the session before it could be refunded.
  with_session(`"session_limit": "500ms"`, steps, learner => {
    learner.type_text(answers)
    for pause in pauses {
      if learner.wait_for_exit(pause * 1s) is not none { break }
      learner.type_text("/send\n")
    }

    for _ in exchanges {
      if learner.wait_for_exit(3m) is none { learner.type_text("/send\n") }
    }

    expect learner.wait_for_exit(3m) == 0 and Exec.stdin_of(0) == answers
    expect learner.stdout().contains("Thinking         0:00.0 of")
  })
}

test "a signal ends the session, after the answers and the save" {
  signal = each(SignalKind.term, SignalKind.int, SignalKind.hup, SignalKind.quit)
  with_session(one_minute, exercise(["un", "deux", "SAVE"], delay: 20s), learner => {
    wait(1s)
    learner.type_text("un\ndeux\n")
    learner.signal(signal)
    wait(1s)
    learner.signal(signal)
    expect learner.wait_for_exit(1h) == Int(signal.exit_code())
    expect Exec.stdin_of(0) == "un\ndeux\nSAVE\n"
    expect learner.stdout().contains("Ended because    it was interrupted")
  })
}

test "a session that can't start exits with 2" {
  good = `{"prompts": [">"], "save_command": "SAVE", "session_limit": "1m"}`
  scenarios.run(
    main,
    autostart: false,
    files: [
      ("good", good),
      ("bad", good.replace("1m", "0s")),
      ("vague", good.replace("}", `, "give_back": "yes"}`)),
    ],
    () => {
      Exec.register("/proc/self/exe", Script { steps: [:stderr("no such file or folder\n")] })
      for (arguments, message) in [
        ("--plan none quiz", "none: no such file or folder"),
        ("--plan bad quiz", `bad: "session_limit": must be more than 0s`),
        ("--plan vague quiz", `vague: "give_back": must be true or false`),
        ("--plan good quiz", "can't run quiz: no such file or folder"),
      ] {
        expect run_command(arguments)
          == CommandResult { exit_code: 2, stderr: "practice: {message}\n" }
      }
    },
  )
}

test "if the input can't be read, the program is saved and the statement says why" {
  with_session(one_minute, exercise(["SAVE"], delay: 1s), learner => {
    wait(1ms)
    simulate(replay: "short_reads(stdin, 1), error(Stdin.read, 1, failed(other))", () => {
      learner.type_text("un\ndeux\n")
      expect learner.wait_for_exit(3h) == 0
    })

    expect Exec.stdin_of(0) == "SAVE\n"
    expect learner.stdout().contains("Ended because    the input couldn't be read")
  })
}

test "whatever fails, the program gets nothing but the answers in order and then the save" {
  with_session(one_minute, exercise(["un", "deux", "SAVE"], delay: 1s), learner => {
    wait(1ms)
    simulate(() => {
      learner.type_text("un\ndeux\n")
      expect learner.wait_for_exit(3h) is not none
    })

    // Answers may only be missing before the save if they couldn't be read.
    sent = Exec.stdin_of(0)
    has_input_failed = Stdin.read.calls.any(call => call.result is some(:failed(_)))
    expect ["", "un\n", "un\ndeux\n", "un\ndeux\nSAVE\n"].has(sent)
      or (has_input_failed and ["SAVE\n", "un\nSAVE\n"].has(sent))
    expect not learner.stdout().contains("the input ended")
  })
}

fn compare_with_model(terms: Terms, story: Story) {
  expected = model.play(terms, story)
  with_session(terms.json(), expected.script, learner => {
    start = Clock.monotonic()
    var exit_code = 0
    for (at, action) in expected.actions.sorted_by(timed => timed.0) {
      if learner.wait_for_exit(start + at * 1ms - Clock.monotonic()) is not none { break }
      match action {
        :type_text(text) => learner.type_text(text)
        :send_signal => {
          learner.signal(:term)
          exit_code = Int(SignalKind.term.exit_code())
        }
        :close_input => {
          learner.close_input()
          break
        }
      }
    }

    expect learner.wait_for_exit(expected.now * 1ms + 1s) == exit_code
    passed = Clock.monotonic() - start
    rows = stated_rows(learner.stdout())
    expect Exec.stdin_of(0) == expected.sent
    expect rows == expected.statement()
    expect rows.has("Total {model.in_tenths(passed.ms())}") and passed == expected.now * 1ms
  })
}

// Many drawn plans end a session early. This one has every kind of limit, and room to meet them.
const full_terms = Terms {
  session: 150,
  idle: 60,
  breaks: BreakTerms { count: 2, length: 40 },
  sections: [
    SectionTerms { limit: 80, cap: 5, skips: none },
    SectionTerms { limit: 30, cap: 50, skips: none },
    SectionTerms { limit: 20, cap: 70, skips: none },
  ],
  has_saved_message: false,
  blank_answers: false,
  give_back: false,
}

test "a whole session agrees with a plain model" (story: Story) {
  set_time_limit(120s)
  compare_with_model(full_terms, story)
}

test "a whole session agrees with a plain model when sections move on" (story: Story) {
  set_time_limit(120s)
  sections: List<SectionTerms> = [
    SectionTerms { limit: 40, cap: 5, skips: 6 },
    SectionTerms { limit: 20, cap: 50, skips: 4 },
    SectionTerms { limit: 10, cap: 70, skips: 2 },
  ]
  compare_with_model(Terms { ..full_terms, sections }, story)
}

test "a whole session agrees with a plain model under any plan" (terms: Terms, story: Story) {
  set_time_limit(120s)
  compare_with_model(terms, story)
}

const quick = model.Question {
  delay: 0,
  false_prompt: none,
  part: none,
  is_typed_ahead: false,
  blank: none,
  rest: none,
  thinking: 0,
  tries_next: false,
  types_late: false,
}

// Few drawn stories last until a return. So these begin by carrying time into both of the other
// sections, along a chain or each from the first, and then go back.
test "a whole session agrees with a plain model when time is given back" (
  story: Story,
  is_chain: Bool,
) {
  set_time_limit(120s)
  sections: List<SectionTerms> = [
    SectionTerms { limit: 60, cap: 0, skips: 6 },
    SectionTerms { limit: 20, cap: 25, skips: 4 },
    SectionTerms { limit: 10, cap: 30, skips: none },
  ]
  parts: List<model.Part> = if is_chain { [0, 1, 2, 0] } else { [0, 1, 0, 2, 0] }
  opening = parts.map(part => model.Question { ..quick, part, thinking: 3 })
  compare_with_model(
    Terms { ..full_terms, sections, give_back: true },
    Story { ..story, questions: opening + story.questions },
  )
}

test "an answer that would tie with the last look doesn't confuse the model" {
  story = Story {
    questions: List.filled(143, quick),
    closing: 0,
    leaving: none,
    ends_at_pause: false,
  }

  compare_with_model(Terms { ..full_terms, session: 1 }, story)
}

fn moving_plan(at_most: Int = 3) -> Text {
  confirms
    + `, "sections": [{"name": "A", "heading": "PART 1", "limit": "2s", `
    + "\"move_on\": \{\"line\": \"PASS\", \"at_most\": {at_most}}},"
    + `{"name": "B", "heading": "PART 2", "limit": "3s", "carry_cap": "1s"}]`
}

// An exercise with three questions in its first part and two in its second, which expects these
// lines.
fn two_parts(lines: [Text]) -> List<ScriptStep> {
  var steps: List<ScriptStep> = [:stdout("PART 1\n")]
  for index, line in lines {
    if index == 3 { steps.push(:stdout("PART 2\n")) }
    steps.append([:stdout("Q{index + 1}> "), :read_until("{line}\n"), :sleep(200ms)])
    if line == "SAVE" {
      steps.append([:stdout("Saved\nQ{index + 1}> "), :read_to_end])
    }
  }

  steps
}

test "a learner who has walked away is moved on, and still timed out" {
  steps = two_parts(["PASS", "PASS", "PASS", "SAVE"])
  with_session(moving_plan() + `, "idle_limit": "3s"`, steps, learner => {
    expect learner.wait_for_exit(7s) == 0 and Exec.stdin_of(0) == "PASS\nPASS\nPASS\nSAVE\n"
    expect learner.stdout().cut_text("stop.]\n").1 == """
      PART 1
      Q1>\u{20}
      [A: you have 0:02.]
      Q1>\u{20}
      [A: time is up. Moving on.]
      Q1> PASS
      Q2> PASS
      Q3> PASS
      PART 2
      Q4>\u{20}
      [B: you have 0:03.]
      Q4>\u{20}
      [The session is over: nothing was entered for too long.]
      Q4> SAVE
      Saved
      Q4>\u{20}

      Statement of time
        Thinking         0:03.0 of 1:00.0 allowed
        Program delays   0:00.2 (not charged)
        Breaks           0:00.0 (not charged), 0 of 0 taken
        Moving on        0:03.6 (not charged)
        Total            0:06.9
        Ended because    nothing was entered for too long
        Save command     sent, and the program confirmed it
        Program          stopped

        Section   Limit  Carried in    Used  Carried out  Unused  Skipped
        A        0:02.0      0:00.0  0:02.0       0:00.0  0:00.0        3
        B        0:03.0      0:00.0  0:01.0       0:00.0  0:02.0

      """
  })
}

test "a section that closed shows its count, even if its line never went" {
  departure = each(Departure.input_ends, Departure.signal_comes)
  with_session(moving_plan(), two_parts(["SAVE"]), learner => {
    wait(3.05s)
    depart(learner, departure)
    expect learner.wait_for_exit(1s) is not none and Exec.stdin_of(0) == "SAVE\n"
    rows = stated_rows(learner.stdout())
    expect rows.has("Moving on 0:01.0 (not charged)")
    expect rows.has("A 0:02.0 0:00.0 0:02.0 0:00.0 0:00.0 0")
  })
}

test "/next moves on at once, and unused time is carried" {
  with_session(moving_plan(), two_parts(["PASS", "PASS", "PASS", "avons", "vont"]), learner => {
    wait(550ms)
    learner.type_text("/next\n")
    wait(1s)
    learner.type_text("avons\nvont\n")
    expect learner.wait_for_exit(1s) == 0 and Exec.stdin_of(0) == "PASS\nPASS\nPASS\navons\nvont\n"
    expect learner.stdout().contains("what's left, /next to move on, or /quit")
    expect learner.stdout().contains("[A: closed. Moving on.]\nQ1> PASS\n")
    expect learner.stdout().contains("[B: you have 0:04, with 0:01 carried over.]")
    rows = stated_rows(learner.stdout())
    expect rows.has("Moving on 0:00.6 (not charged)")
    expect rows.has("A 0:02.0 0:00.0 0:00.5 0:01.0 0:00.4 3")
  })
}

test "a program that doesn't move on is saved" {
  with_session(moving_plan(at_most: 2), two_parts(["PASS", "PASS", "SAVE"]), learner => {
    wait(550ms)
    learner.type_text("/next\n")
    expect learner.wait_for_exit(1s) == 0 and Exec.stdin_of(0) == "PASS\nPASS\nSAVE\n"
    rows = stated_rows(learner.stdout())
    expect rows.has("Ended because the program didn't move on")
    expect rows.has("A 0:02.0 0:00.0 0:00.5 0:00.0 0:01.4 2") and rows.has("B 0:03.0")
  })
}

test "nothing that's typed during a move reaches the next section" {
  has_terminal = each(false, true)
  steps = two_parts(["un", "PASS", "PASS", "avons", "vont"])
  with_session(moving_plan(), steps, has_terminal: has_terminal, learner => {
    for (pause, keys) in [(500ms, "un\n"), (2.7s, "deux\ntr"), (3s, "avons\n"), (1s, "vont\n")] {
      wait(pause)
      learner.type_text(keys)
    }

    expect learner.wait_for_exit(1s) == 0 and Exec.stdin_of(0) == "un\nPASS\nPASS\navons\nvont\n"
    shown = if has_terminal { learner.terminal_output() } else { learner.stdout() }
    expect shown.count("[That line came after the section closed, and wasn't sent.]") == 1
    rows = stated_rows(shown.replace("\r", ""))
    expect rows.has("Moving on 0:03.4 (not charged)")
    expect rows.has("A 0:02.0 0:00.0 0:02.0 0:00.0 0:00.0 2")
    expect rows.has("B 0:03.0 0:00.0 0:01.2 0:00.0 0:01.7")
  })
}

test "as a move ends, an answer is still refused, and a request still works" {
  with_session(moving_plan(), two_parts(["PASS", "PASS", "PASS", "SAVE"]), learner => {
    wait(500ms)
    learner.type_text("/next\n")

    // Each of the three lines takes 200 ms, and 20 more for the next prompt to settle.
    wait(each(650ms, 659ms, 660ms, 660.5ms))
    learner.type_text("deux\n/time\ntr")
    expect learner.wait_for_exit(5s) == 0 and Exec.stdin_of(0) == "PASS\nPASS\nPASS\nSAVE\n"
    expect learner.stdout().contains(
      "closed, and wasn't sent.]\n[1:00 left in the session, and 0:00 in this section.]\n[B: "
    )
  })
}

test "a line that /send forced on a busy program doesn't get the next section's question skipped" {
  steps: List<ScriptStep> = [
    :sleep(35s),
    :stdout("PART 1\nQ1> "),
    :read_until("un\n"),
    :sleep(10s),
    :stdout("PART 2\nQ2> "),
    :read_until("SAVE\n"),
    :stdout("Saved\n"),
  ]
  with_session(moving_plan(), steps, learner => {
    learner.type_text("un\n/send\n")
    wait(36s)
    if each(true, false) { learner.type_text("/next\n") }
    expect learner.wait_for_exit(1h) == 0 and Exec.stdin_of(0) == "un\nSAVE\n"
    expect learner.stdout().contains("Moving on.]") and learner.stdout().contains("[B: you have")
  })
}

test "a heading on a screen or a line that was just cleared ends a move" {
  (loading, clearing) = each(
    ("Loading...", "\u{1b}[H\u{1b}[2J\u{1b}[3J"),
    ("Loading...", "\u{1b}[2K\u{1b}[G"),
    ("|", "\u{8}"),
  )
  steps: List<ScriptStep> = [
    :stdout("PART 1\n> "),
    :read_until("PASS\n"),
    :stdout(loading),
    :sleep(1s),
    :stdout("{clearing}PART 2\n> "),
    :read_until("\n"),
    :stdout("> "),
    :read_until("\n"),
  ]
  with_session(moving_plan(at_most: 5), steps, learner => {
    wait(7s)
    expect learner.stdout().contains("[B: you have 0:03.]")
    learner.type_text("un\ndeux\n")
    expect learner.wait_for_exit(1s) == 0 and Exec.stdin_of(0) == "PASS\nun\ndeux\n"
    expect stated_rows(learner.stdout()).has("A 0:02.0 0:00.0 0:02.0 0:00.0 0:00.0 1")
  })
}

fn returning_plan(carry_cap: Duration, give_back: Bool = true, more_for_a: Str = "") -> Text {
  confirms
    + ", \"give_back\": {give_back}, "
    + `"sections": [{"name": "A", "heading": "PART 1", "limit": "4s"`
    + more_for_a
    + "},"
    + `{"name": "B", "heading": "PART 2", "limit": "5s", `
    + "\"carry_cap\": \"{carry_cap}\"}]"
}

table reply_to(line: Str) -> Str {
  "next" or "PASS" => "PART 2\n> "
  "back"           => "PART 1\n> "
  "SAVE"           => "Saved\n> "
  else             => "> "
}

// An exercise that lets the learner go between its two parts, and expects these lines.
fn back_and_forth(lines: [Text]) -> List<ScriptStep> {
  var steps: List<ScriptStep> = [:stdout("PART 1\n> ")]
  for line in lines {
    steps.append([:read_until("{line}\n"), :stdout(reply_to(line))])
  }

  steps + [:read_to_end]
}

// The learner enters `next` and `back` after thinking for 1.5 seconds each, and then any later
// lines. Returns the notices from their return on, and the statement's rows for A and B.
fn after_going_back(limits: Str, later: [(Duration, Text)], sent: [Text]) -> List<Text> {
  var shown = ""
  with_session(limits, back_and_forth(sent), learner => {
    first: List<(Duration, Text)> = [(1.5s, "next"), (1.5s, "back")]
    for (thinking, line) in first + later {
      // Each prompt takes 20 ms to settle.
      wait(20ms + thinking)
      learner.type_text("{line}\n")
    }

    expect learner.wait_for_exit(1m) == 0 and Exec.stdin_of(0) == sent.join("\n") + "\n"
    shown = learner.stdout().cut_text("> back\n").1 else panic("the learner never went back")
  })

  var lines: List<Text> = shown.lines().filter(line => line.starts_with("[")).map(line => "{line}")
  lines.extend(stated_rows(shown).last_items(2))
  lines
}

test "a learner who goes back and runs out is given the carried time back" {
  expect after_going_back(returning_plan(2s), [], ["next", "back", "SAVE"]) == [
    "[A: you have 0:01.]",
    "[A: 0:02 given back from B.]",
    "[The session is over: the section's time ran out.]",
    "A 0:04.0 0:00.0 0:04.0 0:00.0 0:00.0",
    "B 0:05.0 0:00.0 0:01.5 0:00.0 0:03.5",
  ]
}

test "without give_back, the carried time stays where it went" {
  expect after_going_back(returning_plan(2s, give_back: false), [], ["next", "back", "SAVE"]) == [
    "[A: you have 0:01.]",
    "[The session is over: the section's time ran out.]",
    "A 0:04.0 0:00.0 0:02.0 0:02.0 0:00.0",
    "B 0:05.0 0:02.0 0:01.5 0:00.0 0:05.5",
  ]
}

test "a section that has nothing left is given its time back at once" {
  later: List<(Duration, Text)> = [(1s, "next"), (1s, "/quit")]
  expect after_going_back(returning_plan(10s), later, ["next", "back", "next", "SAVE"]) == [
    "[A: 0:03 given back from B.]",
    "[B: you have 0:04.]",
    "[The session is over: you quit.]",
    "A 0:04.0 0:00.0 0:02.5 0:00.0 0:01.5",
    "B 0:05.0 0:00.0 0:02.5 0:00.0 0:02.5",
  ]
}

test "a learner who leaves again in time is given nothing back" {
  later: List<(Duration, Text)> = [(500ms, "next"), (1s, "/quit")]
  expect after_going_back(returning_plan(1s), later, ["next", "back", "next", "SAVE"]) == [
    "[A: you have 0:02.]",
    "[B: you have 0:05.]",
    "[The session is over: you quit.]",
    "A 0:04.0 0:00.0 0:02.0 0:01.0 0:01.0",
    "B 0:05.0 0:01.0 0:02.5 0:00.0 0:03.5",
  ]
}

test "a section moves on only once the time that came back is used up too" {
  limits = returning_plan(2s, more_for_a: `, "move_on": {"line": "PASS", "at_most": 1}`)
  expect after_going_back(limits, [(6.55s, "/quit")], ["next", "back", "PASS", "SAVE"]) == [
    "[A: you have 0:01.]",
    "[A: 0:02 given back from B.]",
    "[A: time is up. Moving on.]",
    "[B: you have 0:04.]",
    "[The session is over: you quit.]",
    "A 0:04.0 0:00.0 0:04.0 0:00.0 0:00.0 1",
    "B 0:05.0 0:00.0 0:02.5 0:00.0 0:02.4",
  ]
}

test "piped lines are delivered and saved, with or without give_back or sections" {
  limits = each(
    returning_plan(10s),
    confirms + `, "give_back": true`,
    returning_plan(10s, give_back: false),
  )
  with_session(limits, back_and_forth(["next", "back", "un", "SAVE"]), learner => {
    learner.type_text("next\nback\nun\n")
    learner.close_input()
    expect learner.wait_for_exit(1s) == 0 and Exec.stdin_of(0) == "next\nback\nun\nSAVE\n"
  })
}
