import extra/tui

table Piece       | text: Str {
  word            | "2004h"
  newline         | "\r\n"
  color           | "\u{1b}[1m"
  hide_cursor     | "\u{1b}[?25l"
  show_cursor     | "\u{1b}[?25h"
  mark            | "\u{1b}[?2004h"
  unmark          | "\u{1b}[?2004l"
  mark_with_zero  | "\u{1b}[?02004h"
  mark_and_show   | "\u{1b}[?2004;25h"
  switch_and_mark | "\u{1b}[?1049;2004h"
  unknown_mode    | "\u{1b}[?12004h"
  cut_short       | "\u{1b}[?"
}

type PieceSize = Int where 1 <= it <= 20

test "a terminal never marks pasted text, and otherwise shows just what the program printed" (
  pieces: List<Piece>,
  read_size: PieceSize,
) {
  output = pieces.map(piece => piece.text).join("") + Piece.unmark.text
  var screen = Screen.new(), direct = tui.Pane.new(40, 5, 0), relayed = tui.Pane.new(40, 5, 0)
  for chunk in output.bytes.chunks(read_size) {
    screen.show_output(chunk)
    _ = relayed.push(screen.take_output())
    expect relayed.encode_event(:paste("deux"), 0, 0) == "deux".bytes
  }

  _ = direct.push(output.bytes)
  expect relayed.snapshot(0) == direct.snapshot(0)
}

test "a line break inside the request doesn't hide it" {
  var screen = Screen.new()
  screen.show_output("\u{1b}[?\r\n2004h")
  expect screen.take_output() == "\r\n\u{1b}[?2004l".bytes
}
