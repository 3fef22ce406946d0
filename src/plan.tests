const smallest = `{"prompts": ["> "], "save_command": "SAVE", "session_limit": "1h30m"}`

fn with_field(field: Str) -> Text { smallest.replace("}", ", {field}}") }

fn problem(source: Str) -> Text {
  _ = parse(source) catch e { return "{e}" }
  "no problem"
}

test "a plan needs only prompts, a save command and a session limit" {
  plan = parse(smallest)
  expect plan.session_limit.length == 90m
  expect plan.idle_limit is none and plan.save_wait.length == 30s
}

test "a length of time is checked" (length: Bad) {
  expect problem(with_field(`"idle_limit": ` + length.json)).contains(`"idle_limit": must be`)
}

table Bad  | json: Str {
  zero     | `"0s"`
  negative | `"-1m"`
  huge     | `"9000h"`
  words    | `"soon"`
  no_unit  | `"90"`
}

test "a plan that couldn't work is refused" {
  expect problem(smallest.replace(`["> "]`, "[]")).contains("needs at least one prompt")
  expect problem(smallest.replace("> ", ` \n`)).contains("can't be blank")
  expect problem(smallest.replace("SAVE", `SAVE\nQUIT`)).contains("must be one line of text")
  expect problem(with_field(`"idle": "1m"`)).contains("idle")
}

test "a saved message needs more than the dots in front of it" {
  blank = each("", " ", "...", " ... ", `...\n`)
  expect problem(with_field("\"saved_message\": \"{blank}\"")).contains("can't be blank")
  expect parse(with_field(`"saved_message": "...done"`)).saved_message == "...done"
}

test "two sections can't have headings that look the same" {
  sections = `"sections": [{"name": "A", "heading": "PART 1", "limit": "1m"}, `
    + `{"name": "B", "heading": "PART  2", "limit": "1m", "carry_cap": "0s"}]`
  source = with_field(sections)
  expect parse(source).sections.size == 2
  expect problem(source.replace("PART  2", "PART  1")).contains("can't repeat a heading")
}

fn with_move_on(parts: Str, blank_answers: Bool = true) -> Text {
  section = `{"name": "A", "heading": "PART 1", "limit": "1m", "move_on": {` + parts + "}}"
  with_field("\"blank_answers\": {blank_answers}, \"sections\": [{section}]")
}

test "a move_on that couldn't work is refused by name" {
  (parts, reason) = each(
    (`"line": "PASS"`, "at_most"),
    (`"at_most": 1`, "line"),
    (`"line": "PASS", "at_most": 0`, "must be 1 or more"),
    (`"line": "PASS\n", "at_most": 1`, "can't have a line break"),
    (`"line": "A\rB", "at_most": 1`, "can't have a line break"),
    (`"line": "SAVE", "at_most": 1`, "can't be the save command"),
  )
  message = problem(with_move_on(parts))
  expect message.contains("move_on") and message.contains(reason)
}

test "a move_on line may be blank only if an answer may" {
  (written, line) = each(("", ""), (` \t`, " \t"))
  parts = "\"line\": \"{written}\", \"at_most\": 1"
  expect parse(with_move_on(parts)).sections[0].move_on == MoveOn { line, at_most: 1 }
  expect problem(with_move_on(parts, blank_answers: false)).contains("move_on line can't be blank")
}

test "give_back is off unless the plan turns it on, and needs no sections" {
  expect not parse(smallest).give_back and not parse(with_field(`"give_back": false`)).give_back
  expect parse(with_field(`"give_back": true`)).give_back
}

test "a give_back that isn't true or false is refused by name" {
  value = each(`"yes"`, `"true"`, "1", "null", "[]")
  expect problem(with_field(`"give_back": ` + value)).contains("give_back")
}
