// Reads a terminal's codes, to tell what a reader would see of the program's output.
//
// Colors and other control codes are left out, a run of blanks is one space, and blanks at either
// end of a line don't count. Text also begins a line if what stood there has been erased, or the
// cursor has gone back over it.
import ./cursor { Cursor }

const bell: u8 = 0x07
pub const escape: u8 = 0x1b
const delete: u8 = 0x7f

// A sequence that moves the cursor has far fewer bytes of parameters than this.
const longest_parameters = 32

// How far the output is into an escape sequence, which may be split between two reads. A string is
// text for the terminal itself, such as the window's title.
type Sequence = outside | after_escape | in_escape | in_parameters | in_string

// What a reader would see of a stream of bytes.
pub type Visible {
  pub readonly text: List<u8> = [],
  sequence: Sequence = :outside,
  parameters: List<u8> = [],
  cursor: Cursor = Cursor.new(),
  // A space goes before the next character, unless that's at a line's edge.
  is_after_blank: Bool = false,
}

pub fn Visible.after_line_break() -> Visible { Visible { text: ['\n'] } }

// Takes the next byte, and returns whether it added anything to the text.
pub fn Visible.push(edit self, byte: u8) -> Bool {
  match @sequence {
    :after_escape if byte == '[' => @sequence = :in_parameters
    :after_escape if byte is ']' | 'P' | 'X' | '^' | '_' => @sequence = :in_string
    :after_escape if byte >= '0' => {
      @sequence = :outside
      @cursor.apply_escape(byte)
    }
    :after_escape => if byte >= ' ' { @sequence = :in_escape }
    :in_escape => if byte >= '0' { @sequence = :outside }
    :in_parameters if byte >= '@' => {
      @sequence = :outside
      @cursor.apply_sequence(@parameters, byte)
      @parameters.clear()
    }
    :in_parameters => if @parameters.size < longest_parameters { @parameters.push(byte) }
    // A line break ends a string too, so that a stray one can't hide every later prompt.
    :in_string => if byte == bell or byte == escape or byte == '\n' {
      @sequence = :outside
      return @push_outside_sequence(byte)
    }
    :outside => return @push_outside_sequence(byte)
  }

  false
}

fn Visible.push_outside_sequence(edit self, byte: u8) -> Bool {
  if byte <= ' ' or byte == delete {
    @push_blank_or_control(byte)
    return byte == '\n'
  }

  @push_printable(byte)
  true
}

fn Visible.push_blank_or_control(edit self, byte: u8) {
  @cursor.apply_control(byte)
  if byte == escape { @sequence = :after_escape }
  if byte is ' ' | '\t' { @is_after_blank = true }
  if byte == '\n' { @text.push(byte) }
}

fn Visible.push_printable(edit self, byte: u8) {
  if @text.last() is some(last) and last != '\n' {
    if @cursor.begins_line() { @text.push('\n') } else if @is_after_blank { @text.push(' ') }
  }

  @cursor.write(byte)
  @is_after_blank = false
  @text.push(byte)
}

pub fn Visible.keep_last(edit self, bytes: Size) { @text = copy @text.last_items(bytes) }

// Returns the form in which a prompt or a heading is compared with the output.
pub fn visible_text(text: Str) -> List<u8> {
  var visible = Visible {}
  for byte in text.bytes { _ = visible.push(byte) }
  visible.text
}

// Returns the form in which the saved message is compared with the output, and whether it had the
// three dots in front that let it stand anywhere in a line.
pub fn visible_message(message: Str) -> (List<u8>, Bool) {
  text = visible_text(message)
  rest = text.strip_prefix("...") else return (text, false)
  (rest.strip_prefix(" ") else rest, true)
}
