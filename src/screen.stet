// Lays out what the learner sees: the program's output, with the wrapper's notices in between.
import ./paste { PasteFilter }

// A prompt is only printed again if its line is no longer than this.
const longest_repeated_line = 4096

pub type Screen {
  unwritten: List<u8> = [],
  // The line that the program has begun, which holds its prompt if it's waiting.
  program_line: List<u8> = [],
  is_at_line_start: Bool = true,
  filter: PasteFilter = PasteFilter.new(),
}

pub fn Screen.new() -> Screen { Screen {} }

fn Screen.write(edit self, bytes: [u8]) {
  @unwritten.extend(bytes)
  if bytes.last() is some(last) { @is_at_line_start = last == '\n' }
}

// Returns what has been laid out since the last call.
pub fn Screen.take_output(edit self) -> List<u8> { replace(edit @unwritten, []) }

pub fn Screen.show_output(edit self, printed: [u8]) {
  output = @filter.apply(printed)
  @write(output)
  if output.cut_last('\n') is (_, some(after)) {
    @program_line = copy after
  } else if @program_line.size <= longest_repeated_line {
    @program_line.extend(output)
  }
}

// Shows the wrapper's own text on lines of its own.
pub fn Screen.show_text(edit self, text: Str) {
  if not @is_at_line_start { @write("\n") }
  @write("{text}\n")
}

// Shows one row of text above the cursor's row, and leaves that as it is. It needs a terminal.
pub fn Screen.insert_above(edit self, text: Str) {
  make_room_below = "\u{1b}D\u{1b}[A"
  insert_row = "\u{1b}7\u{1b}[L\r"
  return_to_cursor = "\u{1b}8\u{1b}[B"
  @unwritten.extend("{make_room_below}{insert_row}{text}{return_to_cursor}")
}

// Prints the prompt again if a notice or a command has come after it.
pub fn Screen.restore_prompt(edit self) {
  if @is_at_line_start and @program_line.size <= longest_repeated_line { @write(@program_line) }
}

// The learner's terminal has echoed a line that they typed.
pub fn Screen.note_echo(edit self) { @is_at_line_start = true }

// Shows a line that was sent to the program after the prompt that it answers, unless the learner
// has just typed it there.
pub fn Screen.show_sent(edit self, line: [u8], was_echoed: Bool) {
  if not was_echoed {
    @restore_prompt()
    @write(line)
    @write("\n")
  }

  @program_line.clear()
}

test "a notice gets its own line, and the prompt comes back once" {
  var screen = Screen.new()
  screen.show_output("dog\nAns")
  screen.show_output("wer? ")
  screen.show_text("[hurry]")
  screen.restore_prompt()
  screen.restore_prompt()
  expect screen.take_output() == "dog\nAnswer? \n[hurry]\nAnswer? ".bytes
  screen.show_sent("chien", was_echoed: false)
  screen.restore_prompt()
  expect screen.take_output() == "chien\n".bytes
}

test "a line that the terminal echoed isn't shown twice" {
  var screen = Screen.new()
  screen.show_output("> ")
  screen.note_echo()
  screen.show_sent("chien", was_echoed: true)
  screen.show_text("[bye]")
  expect screen.take_output() == "> [bye]\n".bytes
}

test "the prompt needn't come back after a notice that went above it" {
  var screen = Screen.new()
  screen.show_output("> ")
  screen.insert_above("[hurry]")
  screen.restore_prompt()
  expect screen.take_output().count(byte => byte == '>') == 1
}
