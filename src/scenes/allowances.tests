// The allowances for sections, breaks and idleness, and what the learner is told of them.
import exec { ScriptStep }
import extra/tui
import server/scenarios
import ./setup { exercise, one_minute, wait, with_session }

with scenarios

test "unused time is carried once, and a section's limit ends the session" {
  limits = `"session_limit": "1h", "sections": [`
    + `{"name": "Words", "heading": "PART 1", "limit": "5m"},`
    + `{"name": "Verbs", "heading": "PART 2", "limit": "1m", "carry_cap": "2m"},`
    + `{"name": "Essay", "heading": "PART 3", "limit": "9m"}]`
  var steps = List<ScriptStep>()
  for page in ["Name> ", "PART 1\n> ", "PART 2\n> ", "PART 2\n> "] {
    steps.append([:stdout(page), :read_until("\n")])
  }

  with_session(limits, steps, learner => {
    for _ in 0..3 {
      wait(30.03s)
      learner.type_text("oui\n")
    }

    expect learner.wait_for_exit(1h) == 0 and Exec.stdin_of(0) == "oui\noui\noui\nSAVE\n"
    expect learner.stdout().count("[Verbs") == 1
    expect learner.stdout().contains("[Verbs: you have 3:00, with 2:00 carried over.]")
    expect learner.stdout().ends_with("""
        Ended because    the section's time ran out
        Save command     sent, and then the program ended
        Program          exited with code 0

        Section                Limit  Carried in    Used  Carried out  Unused
        Words                 5:00.0      0:00.0  0:30.0       2:00.0  2:29.9
        Verbs                 1:00.0      2:00.0  3:00.0       0:00.0  0:00.0
        Essay                 9:00.0
        (before any section)                      0:30.0

      """)
  })
}

test "a new section doesn't promise more time than the session has left" {
  limits = `"session_limit": "100s", "sections": [`
    + `{"name": "Words", "heading": "PART 1", "limit": "95s"},`
    + `{"name": "Essay", "heading": "PART 2", "limit": "10m"}]`
  steps: List<ScriptStep> = [:stdout("PART 1\n> "), :read_until("oui\n"), :stdout("PART 2\n")]
  with_session(limits, steps + exercise(["SAVE"]), learner => {
    wait(92.03s)
    learner.type_text("oui\n")
    expect learner.wait_for_exit(39s) == 0
    expect learner.stdout().contains("[Essay: you have 0:08")
  })
}

test "a break stops the clock until it runs out" {
  limits = one_minute + `, "idle_limit": "40s", "breaks": {"count": 1, "length": "5m"}`
  with_session(limits, exercise(["SAVE"]), learner => {
    wait(10.03s)
    learner.type_text("/break\n")
    wait(5m + 20s)
    expect learner.stdout().ends_with("[The break is over.]\nQ1> ")
    learner.type_text("/break\n")
    expect learner.wait_for_exit(59s) is none and learner.wait_for_exit(2s) == 0
    expect learner.stdout().contains("[There's no break to take.]")
    expect learner.stdout().contains("Breaks           5:00.0 (not charged), 1 of 1 taken")
  })
}

test "/time counts as a sign of life, and /quit saves" {
  with_session(`"session_limit": "1h", "idle_limit": "1m"`, exercise(["SAVE"]), learner => {
    for _ in 0..3 {
      wait(50s)
      learner.type_text("/time\n")
    }

    learner.type_text("/quit\nchien\n")
    expect learner.wait_for_exit(31s) == 0 and Exec.stdin_of(0) == "SAVE\n"
    expect learner.stdout().contains("[57:31 left in the session.]")
    expect learner.stdout().contains("Ended because    you quit")
    expect learner.stdout().contains("after the session ended, and wasn't sent")
  })
}

test "a warning goes above the line that the learner is typing on" {
  with_session(one_minute, exercise(["SAVE"]), has_terminal: true, may_wake_late: true, learner => {
    wait(55s)
    var pane = tui.Pane.new(80, 24, 0)
    _ = pane.push(learner.terminal_output().bytes)
    expect pane.frame(0)
      .text()
      .trim_end()
      .ends_with("stop.]\n[Warning: 0:10 left in the session.]\nQ1>")
  })
}
