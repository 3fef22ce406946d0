// Which of the learner's lines reach the program.
import server/scenarios
import ./setup { Departure, depart, exercise, one_minute, wait, with_session }

with scenarios

test "an answer at the last moment is delivered, and a later one isn't" {
  with_session(one_minute, exercise(["chien", "SAVE"], delay: 10s), learner => {
    wait(70s)
    learner.type_text("chien\n")
    wait(10.1s)
    learner.type_text("chat\n")
    expect learner.wait_for_exit(1h) == 0
    expect Exec.stdin_of(0) == "chien\nSAVE\n"
  })
}

test "lines from a pipe are all delivered before the save" {
  with_session(one_minute, exercise(["un", "", "trois", "SAVE"], delay: 25s), learner => {
    learner.type_text("un\r\n\ntrois")
    learner.close_input()
    expect learner.wait_for_exit(1h) == 0
    expect Exec.stdin_of(0) == "un\n\ntrois\nSAVE\n"
    expect learner.stdout().contains("Thinking         0:00.0")
  })
}

type Numbers = List<u8> where it.size <= 4

test "at a terminal, just the lines that were entered are answers, however the session ends" (
  entered: Numbers,
  half_typed: u8?,
  departure: Departure,
) {
  set_time_limit(120s)
  answers = entered.map(number => "{number}")
  steps = exercise(answers + ["SAVE"])
  with_session(one_minute, steps, has_terminal: true, may_wake_late: true, learner => {
    lines = answers.map(answer => "{answer}\n").join("")
    learner.type_text(if half_typed is some(number) { "{lines}{number}" } else { lines })
    wait(10s)
    depart(learner, departure)
    expect learner.wait_for_exit(1h) is not none and Exec.stdin_of(0) == lines + "SAVE\n"
  })
}

test "a blank line doesn't stop the clock, if the plan says that it isn't an answer" {
  // This program skips blank lines without prompting again.
  with_session(`"session_limit": "3s", "blank_answers": false`, exercise(["SAVE"]), learner => {
    wait(100ms)
    learner.type_text("\n")
    wait(8s)
    expect learner.stdout().contains("[A blank line isn't an answer.]\nQ1> ")
    expect learner.stdout().contains("the session's time ran out")
    expect learner.wait_for_exit(1h) == 0 and Exec.stdin_of(0) == "SAVE\n"
  })
}

table Key   | text: Str | is_blank: Bool {
  space     | " "       | true
  tab       | "\t"      | true
  form_feed | "\u{c}"   | false
  no_break  | "\u{a0}"  | false
  letter    | "a"       | false
}

type Keys = List<Key> where it.size <= 3
type KeyedLines = List<Keys> where it.size <= 5

test "the program gets every line, except the blank ones if the plan turns them off" (
  typed: KeyedLines,
  blank_answers: Bool,
  is_busy: Bool,
) {
  set_time_limit(120s)
  var input = "", answers = List<Text>()
  for keys in typed {
    line = keys.map(key => key.text).join("")
    input.add("{line}\n")
    if blank_answers or not keys.all(key => key.is_blank) { answers.push(line) }
  }

  limits = one_minute + ", \"blank_answers\": {blank_answers}"
  with_session(limits, exercise(answers + ["SAVE"], delay: 1s), learner => {
    if not is_busy { wait(2s) }
    learner.type_text(input)
    learner.close_input()
    expect learner.wait_for_exit(1h) == 0
    expect Exec.stdin_of(0) == (answers + ["SAVE\n"]).join("\n")
    expect learner.stdout().count("[A blank line isn't an answer.]") == typed.size - answers.size
  })
}

test "whatever fails, the program gets nothing but the answers in order and then the save" {
  with_session(one_minute, exercise(["un", "deux", "SAVE"], delay: 1s), learner => {
    wait(1ms)
    simulate(() => {
      learner.type_text("un\ndeux\n")
      expect learner.wait_for_exit(3h) is not none
    })

    // Answers may only be missing before the save if they couldn't be read.
    sent = Exec.stdin_of(0)
    has_input_failed = Stdin.read.calls.any(call => call.result is some(:failed(_)))
    expect ["", "un\n", "un\ndeux\n", "un\ndeux\nSAVE\n"].has(sent)
      or (has_input_failed and ["SAVE\n", "un\nSAVE\n"].has(sent))
    expect not learner.stdout().contains("the input ended")
  })
}
