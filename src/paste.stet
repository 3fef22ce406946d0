// Keeps the program from asking the learner's terminal to mark pasted text. It's the terminal that
// edits the learner's lines, not the program, so the marks would be echoed and end up in answers.
//
// This doesn't use visible.stet's reader, which throws every code away and keeps only the start of
// its parameters. A filter has to pass each other byte on unchanged, and hold back all of a
// sequence until it knows whether that's the request.
import ./visible { escape }

const cancel: u8 = 0x18
const substitute: u8 = 0x1a

// A sequence that begins like this has a list of modes, and turns them on if it ends in 'h'.
const modes_start = "\u{1b}[?"
const marking_mode = 2004

// No terminal takes a list of modes as long as this.
const longest_sequence = 1024

// `unfinished` is what may be the start of such a sequence, which can be split between two reads.
pub type PasteFilter { unfinished: List<u8> = [] }

pub fn PasteFilter.new() -> PasteFilter { PasteFilter {} }

// Takes the next piece of the program's output, and returns what to show.
pub fn PasteFilter.apply(edit self, output: [u8]) -> List<u8> {
  if @unfinished.is_empty() and not output.has(escape) { return output }

  var shown = List<u8>()
  for byte in output {
    if byte == 'h' and @unfinished.starts_with(modes_start) {
      shown.extend(turn_on(@unfinished[modes_start.size..]))
      @unfinished.clear()
      continue
    }

    if not @continues_with(byte) and not leaves_sequence_open(byte) {
      shown.extend(@unfinished)
      @unfinished.clear()
    }

    if @continues_with(byte) { @unfinished.push(byte) } else { shown.push(byte) }
  }

  shown
}

fn PasteFilter.continues_with(self, byte: u8) -> Bool {
  if modes_start.get(@unfinished.size) is some(expected) { return byte == expected }
  (byte.is_digit() or byte == ';') and @unfinished.size < longest_sequence
}

// A terminal acts on most control characters at once, even in the middle of a sequence.
fn leaves_sequence_open(byte: u8) -> Bool {
  byte < ' ' and byte != escape and byte != cancel and byte != substitute
}

// Returns the codes that turn these modes on, except that marking is turned off instead.
fn turn_on(modes: [u8]) -> List<u8> {
  if not modes.split(';').any(mode => mode.to_int() == marking_mode) {
    return concat([modes_start, modes, "h"])
  }

  var codes = List<u8>()
  for mode in modes.split(';') {
    codes.append(concat([modes_start, mode, if mode.to_int() == marking_mode { "l" } else { "h" }]))
  }

  codes
}
