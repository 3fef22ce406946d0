import extra/tui

fn is_prompt(prompt: Str, output: Str) -> Bool {
  var watcher = Watcher.new([prompt])
  _ = watcher.read(output)
  watcher.is_at_prompt()
}

test "a prompt counts only at the end of the output" {
  expect is_prompt("Answer? ", "Translate: dog\nAnswer? ")
  expect is_prompt(">", "Question 12> ")
  expect not is_prompt("Answer? ", "Answer? Just a moment")
  expect not is_prompt("?", "What is a dog?\n")
  expect not is_prompt("Answer? ", "")
}

test "a prompt may be tied to the start or the end of a line" {
  expect is_prompt("\n>", "> ") and is_prompt("\n>", "dog\n> ")
  expect not is_prompt("\n>", "dog -> ")
  expect is_prompt("Your answer:\n", "Your answer: \r\n")
  expect not is_prompt("Your answer:\n", "Your answer:")
}

test "colors and spacing don't matter" {
  expect is_prompt("Réponse ? ", "\u{1b}[1;32mRéponse\u{1b}(B\u{1b}[m \t ?\u{7}  \u{1b}[?25h")
  expect not is_prompt("Your answer:", "Youranswer:")
}

test "a window title or a line that was written over doesn't hide a prompt or a heading" {
  unseen = each("\u{1b}]0;Quiz\u{7}", "\u{1b}]2;Quiz\u{1b}\\", "Loading...\r\u{1b}[K")
  expect is_prompt("\n>", "{unseen}> ") and is_prompt(">", "> \u{1b}]0;Quiz\u{7}")
  var watcher = Watcher.new([">"], ["PART 1"])
  _ = watcher.read("{unseen}PART 1\n> ")
  expect watcher.take_heading() == 0
}

test "a title that's never closed only hides the rest of its line" {
  expect is_prompt("\n>", "\u{1b}]0;Quiz\n> ") and not is_prompt(">", "\u{1b}]0;Quiz> ")
}

test "blanks and control codes after a prompt aren't more output" {
  var watcher = Watcher.new([">"])
  expect watcher.read(">")
  expect not watcher.read(" \u{1b}[0m") and watcher.is_at_prompt()
  expect watcher.read("\n") and not watcher.is_at_prompt()
}

test "a prompt that was answered is over" {
  var watcher = Watcher.new(["\n>"])
  _ = watcher.read("> ")
  watcher.end_line()
  expect not watcher.is_at_prompt()
  expect watcher.read("> ") and watcher.is_at_prompt()
}

test "a heading is a whole line, and the last one counts" {
  var watcher = Watcher.new([">"], ["PART 1", "PART 2"])
  _ = watcher.read("PART 2\n  PART")
  _ = watcher.read(" 1\r\nPART 22\nSee PART 2\n> ")
  expect watcher.take_heading() == 0 and watcher.take_heading() is none
  watcher.end_line()
  _ = watcher.read("PART 2\n")
  expect watcher.take_heading() == 1
}

test "a message counts only once it's looked for, and may come in pieces" {
  var watcher = Watcher.new([">"])
  _ = watcher.read("Work saved\n")
  watcher.watch_for_saved_message("Work saved")
  _ = watcher.read("Work sav")
  expect watcher.take_message_count() == 0
  _ = watcher.read("ed.\n> ")
  expect watcher.take_message_count() == 1
}

table Piece | text: Str {
  word      | "Go"
  mark      | ">"
  prompt    | "Go >"
  blank     | " "
  newline   | "\r\n"
  color     | "\u{1b}[1m"
  charset   | "\u{1b}(B"
  bell      | "\u{7}"
  title     | "\u{1b}]0;Go >\u{7}"
  link      | "\u{1b}]8;;help:Go\u{1b}\\"
  query     | "\u{1b}P$qm\u{1b}\\"
  picture   | "\u{1b}_Gi=1\u{1b}\\"
  overwrite | "\r\u{1b}[KGo"
}

// Ways to write on a line, move along it and erase it. Whatever writes also erases the rest of the
// line, since the watcher takes no account of what's left to the right.
table Stroke      | text: Str {
  word            | "Go\u{1b}[K"
  accent          | "é\u{1b}[K"
  combined        | "e\u{301}\u{1b}[K"
  blank           | " \u{1b}[K"
  color           | "\u{1b}[1;2m"
  tab             | "\t"
  backspace       | "\u{8}"
  carriage_return | "\r"
  left            | "\u{1b}[D"
  two_left        | "\u{1b}[2D"
  far_left        | "\u{1b}[999D"
  right           | "\u{1b}[3C"
  first_column    | "\u{1b}[G"
  third_column    | "\u{1b}[3G"
  home            | "\u{1b}[H"
  near_home       | "\u{1b}[1;2H"
  erase_right     | "\u{1b}[0K"
  erase_both_ways | "\u{1b}[1K\u{1b}[K"
  erase_line      | "\u{1b}[2K"
  erase_below     | "\u{1b}[J"
  erase_screen    | "\u{1b}[2J"
  erase_history   | "\u{1b}[3J"
  reset           | "\u{1b}c"
  undone          | "\u{1b}7Go\u{1b}8\u{1b}[K"
  there_and_back  | "\u{1b}[s\r\u{1b}[u"
}

test "it doesn't matter where the output is split" (pieces: List<Piece>) {
  output = pieces.map(piece => piece.text).join("")
  var watcher = Watcher.new(["\nGo > "])
  for byte in output.bytes { _ = watcher.read([byte]) }
  expect watcher.is_at_prompt() == is_prompt("\nGo > ", output)
}

// Few enough that they fit on the screen below.
type Pieces = List<Piece> where it.size <= 20

// Returns what a terminal shows of the output, with one space between words.
fn rows_on_screen(output: Str) -> List<Text> {
  var pane = tui.Pane.new(200, 24, 0)
  _ = pane.push(output.bytes)
  shown = (pane.frame(0).text() + "\n".repeat(24)).lines()
  shown.map(row => row.words().list().join(" "))
}

test "prompts and headings are found just where a terminal shows them" (pieces: Pieces) {
  output = pieces.map(piece => piece.text).join("")
  rows = rows_on_screen(output)
  cursor_row = pieces.count(piece => piece is :newline)

  expect is_prompt(">", output) == rows[cursor_row].ends_with(">")
  expect is_prompt("\nGo >", output) == (rows[cursor_row] == "Go >")
  var watcher = Watcher.new([">"], ["Go"])
  _ = watcher.read(output)
  expect (watcher.take_heading() is not none) == rows[..cursor_row].has("Go")
}

type Strokes = List<Stroke> where it.size <= 20

fn expect_line_start_as_on_screen(before: Str) {
  output = "{before}New\u{1b}[K"
  begins_line = rows_on_screen(output)[0] == "New"
  var watcher = Watcher.new(["\nNew"], ["New"])
  watcher.watch_for_saved_message("New")
  for byte in output.bytes { _ = watcher.read([byte]) }
  expect watcher.is_at_prompt() == begins_line and (watcher.take_message_count() > 0) == begins_line
  _ = watcher.read("\n")
  expect (watcher.take_heading() is not none) == begins_line
}

test "text begins a line just if a terminal shows nothing in front of it" (strokes: Strokes) {
  expect_line_start_as_on_screen(strokes.map(stroke => stroke.text).join(""))
}

test "that's so for any two strokes after a word" {
  expect_line_start_as_on_screen(each("Go", "  Go") + each(Stroke.all).text + each(Stroke.all).text)
}

test "and for wide characters, blanks that erase, and the other ways to clear" {
  expect_line_start_as_on_screen(
    each(
      "読込" + "\u{8}".repeat(2),
      "読込" + "\u{8}".repeat(4),
      "Go\u{8} \u{8}",
      "Go\u{8} \u{8}\u{8} \u{8}",
      "Go\r  \r\t",
      "Go\u{1b}[1K",
      "Go\u{1b}[1J",
      "Go\u{1b}[?1049h",
      "Go\u{1b}(E",
      "Go\u{1b}[9223372036854775807C\r",
    )
  )
}

table Form    | message: Str   | may_follow_prompt: Bool | may_follow_text: Bool | may_go_on: Bool {
  plain       | "SAVED"        | true                    | false                 | true
  dotted      | "...SAVED"     | true                    | true                  | true
  spaced      | " ... SAVED"   | true                    | true                  | true
  tied_start  | "\nSAVED"      | false                   | false                 | true
  tied_end    | "SAVED\n"      | true                    | false                 | false
  dotted_end  | "...SAVED\n"   | true                    | true                  | false
  dotted_tied | "...\nSAVED\n" | false                   | false                 | false
}

test "a saved message is found just where a terminal shows it in a place that the plan allows" (
  form: Form,
  before: Pieces,
  goes_on: Bool,
) {
  rest = if goes_on { " TO DISK" } else { "" }
  output = before.map(piece => piece.text).join("") + "SAVED{rest}\r\n"
  row = rows_on_screen(output)[before.count(piece => piece is :newline)]
  lead = row.cut_text("SAVED").0.trim()
  follows_prompt = lead.ends_with("Go >") or lead == ">"
  starts_well =
    lead.is_empty() or form.may_follow_text or (form.may_follow_prompt and follows_prompt)

  var watcher = Watcher.new(["Go > ", "\n>"])
  watcher.watch_for_saved_message(form.message)
  for byte in output.bytes { _ = watcher.read([byte]) }
  expect (watcher.take_message_count() > 0) == (starts_well and (form.may_go_on or not goes_on))
}

test "a heading may follow a prompt on its line, but only if the program may be behind" {
  may_be_behind = each(false, true)
  (lead, is_prompt) = each(("Answer? ", true), ("Answer?", true), ("Answer? See ", false))
  var watcher = Watcher.new(["Answer? "], ["PART 2"])
  for byte in "{lead}PART 2\n".bytes { _ = watcher.read([byte], may_be_behind) }
  expect (watcher.take_heading() == 0) == (may_be_behind and is_prompt)
}
