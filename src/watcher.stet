// Watches the program's output for its prompts, its section headings and its word that it has
// saved.
//
// It compares what a reader would see, and not the bytes: colors and other control codes are left
// out, a run of blanks is one space, and blanks at either end of a line don't count.

const escape: u8 = 0x1b
const delete: u8 = 0x7f

// How far the output is into an escape sequence, which may be split between two reads.
type Sequence = outside | after_escape | in_parameters

// What a reader would see of a stream of bytes.
type Visible { text: List<u8> = [], sequence: Sequence = :outside, has_pending_blank: Bool = false }

// Returns whether the byte added anything to the text.
fn Visible.push(edit self, byte: u8) -> Bool {
  match @sequence {
    :after_escape if byte == '[' => @sequence = :in_parameters
    :after_escape => if byte >= '0' { @sequence = :outside }
    :in_parameters => if byte >= '@' { @sequence = :outside }
    :outside => return @push_plain(byte)
  }

  false
}

fn Visible.push_plain(edit self, byte: u8) -> Bool {
  if byte == escape { @sequence = :after_escape }
  if byte is ' ' | '\t' | '\r' { @has_pending_blank = true }
  if byte != '\n' and (byte <= ' ' or byte == delete) { return false }

  is_within_line = byte != '\n' and @text.last() is some(last) and last != '\n'
  if @has_pending_blank and is_within_line { @text.push(' ') }
  @has_pending_blank = false
  @text.push(byte)
  true
}

// Returns the form in which a prompt or a heading is compared with the output.
pub fn visible_text(text: Str) -> List<u8> {
  var visible = Visible {}
  for byte in text.bytes { _ = visible.push(byte) }
  visible.text
}

pub type Watcher {
  prompts: List<List<u8>>,
  // Each has a line break at both ends, so that it only matches a whole line.
  headings: List<List<u8>>,
  last_heading: Size? = none,
  message: List<u8> = [],
  pub readonly has_seen_message: Bool = false,
  // The end of the output. It begins as a line break, since the output starts on a line of its own.
  recent: Visible = Visible { text: ['\n'] },
}

pub fn Watcher.new(prompts: [Text], headings: [Text] = []) -> Watcher {
  Watcher {
    prompts: prompts.map(prompt => visible_text(prompt)),
    headings: headings.map(heading => visible_text("\n{heading}\n")),
  }
}

// Takes the next piece of output, and returns whether a reader would see any of it.
pub fn Watcher.read(edit self, output: [u8]) -> Bool {
  var has_visible_text = false
  for byte in output {
    if not @recent.push(byte) { continue }
    has_visible_text = true
    if byte == '\n' { @look_for_heading() }
    if not @message.is_empty() and @recent.text.ends_with(@message) { @has_seen_message = true }
  }

  @forget_old_output()
  has_visible_text
}

fn Watcher.look_for_heading(edit self) {
  if @headings.find_where(heading => @recent.text.ends_with(heading)) is some(index) {
    @last_heading = index
  }
}

// Returns the position of the last heading since the previous call. Earlier ones don't count, as
// they may have been a table of contents.
pub fn Watcher.take_heading(edit self) -> Size? { @last_heading.take() }

// Starts to look for a message anywhere in the output that's still to come.
pub fn Watcher.look_for(edit self, message: Str) { @message = visible_text(message) }

fn Watcher.forget_old_output(edit self) {
  longest = (@prompts + @headings + [@message]).map(pattern => pattern.size).max() else 0
  @recent.text = copy @recent.text.last_items(longest + 1)
}

// Whether the output so far ends with a prompt.
pub fn Watcher.is_at_prompt(self) -> Bool { @prompts.any(prompt => @recent.text.ends_with(prompt)) }

// A line that's sent to the program ends the prompt's line, though the program doesn't print that.
pub fn Watcher.end_line(edit self) { _ = @recent.push('\n') }
