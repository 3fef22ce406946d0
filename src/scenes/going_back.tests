// Returning to a section whose time was carried on.
import exec { ScriptStep }
import server/scenarios
import ./setup { confirms, stated_rows, wait, with_session }

with scenarios

fn returning_plan(carry_cap: Duration, give_back: Bool = true, more_for_a: Str = "") -> Text {
  confirms
    + ", \"give_back\": {give_back}, "
    + `"sections": [{"name": "A", "heading": "PART 1", "limit": "4s"`
    + more_for_a
    + "},"
    + `{"name": "B", "heading": "PART 2", "limit": "5s", `
    + "\"carry_cap\": \"{carry_cap}\"}]"
}

table reply_to(line: Str) -> Str {
  "next" or "PASS" => "PART 2\n> "
  "back"           => "PART 1\n> "
  "SAVE"           => "Saved\n> "
  else             => "> "
}

// An exercise that lets the learner go between its two parts, and expects these lines.
fn back_and_forth(lines: [Text]) -> List<ScriptStep> {
  var steps: List<ScriptStep> = [:stdout("PART 1\n> ")]
  for line in lines {
    steps.append([:read_until("{line}\n"), :stdout(reply_to(line))])
  }

  steps + [:read_to_end]
}

// The learner enters `next` and `back` after thinking for 1.5 seconds each, and then any later
// lines. Returns the notices from their return on, and the statement's rows for A and B.
fn after_going_back(limits: Str, later: [(Duration, Text)], sent: [Text]) -> List<Text> {
  var shown = ""
  with_session(limits, back_and_forth(sent), learner => {
    first: List<(Duration, Text)> = [(1.5s, "next"), (1.5s, "back")]
    for (thinking, line) in first + later {
      // Each prompt takes 20 ms to settle.
      wait(20ms + thinking)
      learner.type_text("{line}\n")
    }

    expect learner.wait_for_exit(1m) == 0 and Exec.stdin_of(0) == sent.join("\n") + "\n"
    shown = learner.stdout().cut_text("> back\n").1 else panic("the learner never went back")
  })

  var lines: List<Text> = shown.lines().filter(line => line.starts_with("[")).map(line => "{line}")
  lines.extend(stated_rows(shown).last_items(2))
  lines
}

test "a learner who goes back and runs out is given the carried time back" {
  expect after_going_back(returning_plan(2s), [], ["next", "back", "SAVE"]) == [
    "[A: you have 0:01.]",
    "[A: 0:02 given back from B.]",
    "[The session is over: the section's time ran out.]",
    "A 0:04.0 0:00.0 0:04.0 0:00.0 0:00.0",
    "B 0:05.0 0:00.0 0:01.5 0:00.0 0:03.5",
  ]
}

test "without give_back, the carried time stays where it went" {
  expect after_going_back(returning_plan(2s, give_back: false), [], ["next", "back", "SAVE"]) == [
    "[A: you have 0:01.]",
    "[The session is over: the section's time ran out.]",
    "A 0:04.0 0:00.0 0:02.0 0:02.0 0:00.0",
    "B 0:05.0 0:02.0 0:01.5 0:00.0 0:05.5",
  ]
}

test "a section that has nothing left is given its time back at once" {
  later: List<(Duration, Text)> = [(1s, "next"), (1s, "/quit")]
  expect after_going_back(returning_plan(10s), later, ["next", "back", "next", "SAVE"]) == [
    "[A: 0:03 given back from B.]",
    "[B: you have 0:04.]",
    "[The session is over: you quit.]",
    "A 0:04.0 0:00.0 0:02.5 0:00.0 0:01.5",
    "B 0:05.0 0:00.0 0:02.5 0:00.0 0:02.5",
  ]
}

test "a learner who leaves again in time is given nothing back" {
  later: List<(Duration, Text)> = [(500ms, "next"), (1s, "/quit")]
  expect after_going_back(returning_plan(1s), later, ["next", "back", "next", "SAVE"]) == [
    "[A: you have 0:02.]",
    "[B: you have 0:05.]",
    "[The session is over: you quit.]",
    "A 0:04.0 0:00.0 0:02.0 0:01.0 0:01.0",
    "B 0:05.0 0:01.0 0:02.5 0:00.0 0:03.5",
  ]
}

test "a section moves on only once the time that came back is used up too" {
  limits = returning_plan(2s, more_for_a: `, "move_on": {"line": "PASS", "at_most": 1}`)
  expect after_going_back(limits, [(6.55s, "/quit")], ["next", "back", "PASS", "SAVE"]) == [
    "[A: you have 0:01.]",
    "[A: 0:02 given back from B.]",
    "[A: time is up. Moving on.]",
    "[B: you have 0:04.]",
    "[The session is over: you quit.]",
    "A 0:04.0 0:00.0 0:04.0 0:00.0 0:00.0 1",
    "B 0:05.0 0:00.0 0:02.5 0:00.0 0:02.4",
  ]
}

test "piped lines are delivered and saved, with or without give_back or sections" {
  limits = each(
    returning_plan(10s),
    confirms + `, "give_back": true`,
    returning_plan(10s, give_back: false),
  )
  with_session(limits, back_and_forth(["next", "back", "un", "SAVE"]), learner => {
    learner.type_text("next\nback\nun\n")
    learner.close_input()
    expect learner.wait_for_exit(1s) == 0 and Exec.stdin_of(0) == "next\nback\nun\nSAVE\n"
  })
}
