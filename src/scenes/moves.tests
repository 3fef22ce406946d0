// Closing a section, and moving the program on from it.
import exec { ScriptStep }
import server/scenarios
import ./setup { Departure, confirms, depart, stated_rows, wait, with_session }

with scenarios

fn moving_plan(at_most: Int = 3) -> Text {
  confirms
    + `, "sections": [{"name": "A", "heading": "PART 1", "limit": "2s", `
    + "\"move_on\": \{\"line\": \"PASS\", \"at_most\": {at_most}}},"
    + `{"name": "B", "heading": "PART 2", "limit": "3s", "carry_cap": "1s"}]`
}

// An exercise with three questions in its first part and two in its second, which expects these
// lines.
fn two_parts(lines: [Text]) -> List<ScriptStep> {
  var steps: List<ScriptStep> = [:stdout("PART 1\n")]
  for index, line in lines {
    if index == 3 { steps.push(:stdout("PART 2\n")) }
    steps.append([:stdout("Q{index + 1}> "), :read_until("{line}\n"), :sleep(200ms)])
    if line == "SAVE" {
      steps.append([:stdout("Saved\nQ{index + 1}> "), :read_to_end])
    }
  }

  steps
}

test "a learner who has walked away is moved on, and still timed out" {
  steps = two_parts(["PASS", "PASS", "PASS", "SAVE"])
  with_session(moving_plan() + `, "idle_limit": "3s"`, steps, learner => {
    expect learner.wait_for_exit(7s) == 0 and Exec.stdin_of(0) == "PASS\nPASS\nPASS\nSAVE\n"
    expect learner.stdout().cut_text("stop.]\n").1 == """
      PART 1
      Q1>\u{20}
      [A: you have 0:02.]
      Q1>\u{20}
      [A: time is up. Moving on.]
      Q1> PASS
      Q2> PASS
      Q3> PASS
      PART 2
      Q4>\u{20}
      [B: you have 0:03.]
      Q4>\u{20}
      [The session is over: nothing was entered for too long.]
      Q4> SAVE
      Saved
      Q4>\u{20}

      Statement of time
        Thinking         0:03.0 of 1:00.0 allowed
        Program delays   0:00.2 (not charged)
        Breaks           0:00.0 (not charged), 0 of 0 taken
        Moving on        0:03.6 (not charged)
        Total            0:06.9
        Ended because    nothing was entered for too long
        Save command     sent, and the program confirmed it
        Program          stopped

        Section   Limit  Carried in    Used  Carried out  Unused  Skipped
        A        0:02.0      0:00.0  0:02.0       0:00.0  0:00.0        3
        B        0:03.0      0:00.0  0:01.0       0:00.0  0:02.0

      """
  })
}

test "a section that closed shows its count, even if its line never went" {
  departure = each(Departure.input_ends, Departure.signal_comes)
  with_session(moving_plan(), two_parts(["SAVE"]), learner => {
    wait(3.05s)
    depart(learner, departure)
    expect learner.wait_for_exit(1s) is not none and Exec.stdin_of(0) == "SAVE\n"
    rows = stated_rows(learner.stdout())
    expect rows.has("Moving on 0:01.0 (not charged)")
    expect rows.has("A 0:02.0 0:00.0 0:02.0 0:00.0 0:00.0 0")
  })
}

test "/next moves on at once, and unused time is carried" {
  with_session(moving_plan(), two_parts(["PASS", "PASS", "PASS", "avons", "vont"]), learner => {
    wait(550ms)
    learner.type_text("/next\n")
    wait(1s)
    learner.type_text("avons\nvont\n")
    expect learner.wait_for_exit(1s) == 0 and Exec.stdin_of(0) == "PASS\nPASS\nPASS\navons\nvont\n"
    expect learner.stdout().contains("what's left, /next to move on, or /quit")
    expect learner.stdout().contains("[A: closed. Moving on.]\nQ1> PASS\n")
    expect learner.stdout().contains("[B: you have 0:04, with 0:01 carried over.]")
    rows = stated_rows(learner.stdout())
    expect rows.has("Moving on 0:00.6 (not charged)")
    expect rows.has("A 0:02.0 0:00.0 0:00.5 0:01.0 0:00.4 3")
  })
}

test "a program that doesn't move on is saved" {
  with_session(moving_plan(at_most: 2), two_parts(["PASS", "PASS", "SAVE"]), learner => {
    wait(550ms)
    learner.type_text("/next\n")
    expect learner.wait_for_exit(1s) == 0 and Exec.stdin_of(0) == "PASS\nPASS\nSAVE\n"
    rows = stated_rows(learner.stdout())
    expect rows.has("Ended because the program didn't move on")
    expect rows.has("A 0:02.0 0:00.0 0:00.5 0:00.0 0:01.4 2") and rows.has("B 0:03.0")
  })
}

test "nothing that's typed during a move reaches the next section" {
  has_terminal = each(false, true)
  steps = two_parts(["un", "PASS", "PASS", "avons", "vont"])
  with_session(moving_plan(), steps, has_terminal: has_terminal, learner => {
    for (pause, keys) in [(500ms, "un\n"), (2.7s, "deux\ntr"), (3s, "avons\n"), (1s, "vont\n")] {
      wait(pause)
      learner.type_text(keys)
    }

    expect learner.wait_for_exit(1s) == 0 and Exec.stdin_of(0) == "un\nPASS\nPASS\navons\nvont\n"
    shown = if has_terminal { learner.terminal_output() } else { learner.stdout() }
    expect shown.count("[That line came after the section closed, and wasn't sent.]") == 1
    rows = stated_rows(shown.replace("\r", ""))
    expect rows.has("Moving on 0:03.4 (not charged)")
    expect rows.has("A 0:02.0 0:00.0 0:02.0 0:00.0 0:00.0 2")
    expect rows.has("B 0:03.0 0:00.0 0:01.2 0:00.0 0:01.7")
  })
}

test "as a move ends, an answer is still refused, and a request still works" {
  with_session(moving_plan(), two_parts(["PASS", "PASS", "PASS", "SAVE"]), learner => {
    wait(500ms)
    learner.type_text("/next\n")

    // Each of the three lines takes 200 ms, and 20 more for the next prompt to settle.
    wait(each(650ms, 659ms, 660ms, 660.5ms))
    learner.type_text("deux\n/time\ntr")
    expect learner.wait_for_exit(5s) == 0 and Exec.stdin_of(0) == "PASS\nPASS\nPASS\nSAVE\n"
    expect learner.stdout().contains(
      "closed, and wasn't sent.]\n[1:00 left in the session, and 0:00 in this section.]\n[B: "
    )
  })
}

test "a line that /send forced on a busy program doesn't get the next section's question skipped" {
  steps: List<ScriptStep> = [
    :sleep(35s),
    :stdout("PART 1\nQ1> "),
    :read_until("un\n"),
    :sleep(10s),
    :stdout("PART 2\nQ2> "),
    :read_until("SAVE\n"),
    :stdout("Saved\n"),
  ]
  with_session(moving_plan(), steps, learner => {
    learner.type_text("un\n/send\n")
    wait(36s)
    if each(true, false) { learner.type_text("/next\n") }
    expect learner.wait_for_exit(1h) == 0 and Exec.stdin_of(0) == "un\nSAVE\n"
    expect learner.stdout().contains("Moving on.]") and learner.stdout().contains("[B: you have")
  })
}

test "a heading on a screen or a line that was just cleared ends a move" {
  (loading, clearing) = each(
    ("Loading...", "\u{1b}[H\u{1b}[2J\u{1b}[3J"),
    ("Loading...", "\u{1b}[2K\u{1b}[G"),
    ("|", "\u{8}"),
  )
  steps: List<ScriptStep> = [
    :stdout("PART 1\n> "),
    :read_until("PASS\n"),
    :stdout(loading),
    :sleep(1s),
    :stdout("{clearing}PART 2\n> "),
    :read_until("\n"),
    :stdout("> "),
    :read_until("\n"),
  ]
  with_session(moving_plan(at_most: 5), steps, learner => {
    wait(7s)
    expect learner.stdout().contains("[B: you have 0:03.]")
    learner.type_text("un\ndeux\n")
    expect learner.wait_for_exit(1s) == 0 and Exec.stdin_of(0) == "PASS\nun\ndeux\n"
    expect stated_rows(learner.stdout()).has("A 0:02.0 0:00.0 0:02.0 0:00.0 0:00.0 1")
  })
}
