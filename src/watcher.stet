// Watches the program's output for its prompts, its section headings and its word that it has
// saved.
//
// It compares what a reader would see, and not the bytes: colors and other control codes are left
// out, a run of blanks is one space, and blanks at either end of a line don't count. Text also
// begins a line if what stood there has been erased, or the cursor has gone back over it.
import ./cursor { Cursor }

const bell: u8 = 0x07
const escape: u8 = 0x1b
const delete: u8 = 0x7f

// A sequence that moves the cursor has far fewer bytes of parameters than this.
const longest_parameters = 32

// How far the output is into an escape sequence, which may be split between two reads. A string is
// text for the terminal itself, such as the window's title.
type Sequence = outside | after_escape | in_escape | in_parameters | in_string

// What a reader would see of a stream of bytes.
type Visible {
  text: List<u8> = [],
  sequence: Sequence = :outside,
  parameters: List<u8> = [],
  cursor: Cursor = Cursor.new(),
  // A space goes before the next character, unless that's at a line's edge.
  is_after_blank: Bool = false,
}

// Returns whether the byte added anything to the text.
fn Visible.push(edit self, byte: u8) -> Bool {
  match @sequence {
    :after_escape if byte == '[' => @sequence = :in_parameters
    :after_escape if byte is ']' | 'P' | 'X' | '^' | '_' => @sequence = :in_string
    :after_escape if byte >= '0' => {
      @sequence = :outside
      @cursor.apply_escape(byte)
    }
    :after_escape => if byte >= ' ' { @sequence = :in_escape }
    :in_escape => if byte >= '0' { @sequence = :outside }
    :in_parameters if byte >= '@' => {
      @sequence = :outside
      @cursor.apply_sequence(@parameters, byte)
      @parameters.clear()
    }
    :in_parameters => if @parameters.size < longest_parameters { @parameters.push(byte) }
    // A line break ends a string too, so that a stray one can't hide every later prompt.
    :in_string => if byte == bell or byte == escape or byte == '\n' {
      @sequence = :outside
      return @push_plain(byte)
    }
    :outside => return @push_plain(byte)
  }

  false
}

fn Visible.push_plain(edit self, byte: u8) -> Bool {
  if byte == escape { @sequence = :after_escape }
  if byte is ' ' | '\t' { @is_after_blank = true }
  if byte <= ' ' or byte == delete {
    @cursor.apply_control(byte)
    if byte != '\n' { return false }
  } else {
    if @text.last() is some(last) and last != '\n' {
      if @cursor.begins_line() { @text.push('\n') } else if @is_after_blank { @text.push(' ') }
    }

    @cursor.write(byte)
  }

  @is_after_blank = false
  @text.push(byte)
  true
}

// Returns the form in which a prompt or a heading is compared with the output.
pub fn visible_text(text: Str) -> List<u8> {
  var visible = Visible {}
  for byte in text.bytes { _ = visible.push(byte) }
  visible.text
}

// Returns the form in which the saved message is compared with the output, and whether it had the
// three dots in front that let it stand anywhere in a line.
pub fn visible_message(message: Str) -> (List<u8>, Bool) {
  text = visible_text(message)
  rest = text.strip_prefix("...") else return (text, false)
  (rest.strip_prefix(" ") else rest, true)
}

pub type Watcher {
  prompts: List<List<u8>>,
  // Each has a line break at both ends, so that it only matches a whole line.
  headings: List<List<u8>>,
  pub readonly last_heading: Size? = none,
  // The saved message, once with each thing that may come before it.
  messages: List<List<u8>> = [],
  // How many times it will be printed for earlier lines.
  messages_to_skip: Int = 0,
  pub readonly has_seen_message: Bool = false,
  // The prompts, once they're looked for anywhere in the output.
  brief_prompts: List<List<u8>> = [],
  has_shown_prompt: Bool = false,
  // The end of the output. It begins as a line break, since the output starts on a line of its own.
  recent: Visible = Visible { text: ['\n'] },
}

pub fn Watcher.new(prompts: [Text], headings: [Text] = []) -> Watcher {
  Watcher {
    prompts: prompts.map(prompt => visible_text(prompt)),
    headings: headings.map(heading => visible_text("\n{heading}\n")),
  }
}

// Takes the next piece of output, and returns whether a reader would see any of it. A program
// that's behind already has a line when it prompts, so nothing ends the prompt's line before a
// heading.
pub fn Watcher.read(edit self, output: [u8], may_be_behind: Bool = false) -> Bool {
  var has_visible_text = false
  for byte in output {
    if not @recent.push(byte) { continue }
    has_visible_text = true
    if byte == '\n' { @look_for_heading(may_be_behind) }
    if @brief_prompts.any(prompt => @recent.text.ends_with(prompt)) { @has_shown_prompt = true }
    if @messages.any(message => @recent.text.ends_with(message)) {
      if @messages_to_skip > 0 { @messages_to_skip -= 1 } else { @has_seen_message = true }
    }
  }

  @forget_old_output()
  has_visible_text
}

fn Watcher.look_for_heading(edit self, may_follow_prompt: Bool) {
  found = @headings.find_where(heading => {
    @recent.text.ends_with(heading) or (may_follow_prompt and @follows_prompt(heading[1..]))
  })

  if found is some(index) { @last_heading = index }
}

// Whether the output so far ends with a prompt and then this text.
fn Watcher.follows_prompt(self, text: [u8]) -> Bool {
  before = @recent.text.strip_suffix(text) else return false
  trimmed = before.strip_suffix(" ") else before
  @prompts.any(prompt => trimmed.ends_with(prompt))
}

// Returns the position of the last heading since the previous call. Earlier ones don't count, as
// they may have been a table of contents.
pub fn Watcher.take_heading(edit self) -> Size? { @last_heading.take() }

// Starts to look for the saved message in the output that's still to come. It has to begin a line
// or follow a prompt, unless it says otherwise. A program that's behind shows its prompt only after
// the save command was sent, so nothing has ended that line.
pub fn Watcher.look_for(edit self, message: Str, times_to_skip: Int = 0) {
  @messages_to_skip = times_to_skip
  (text, may_be_anywhere) = visible_message(message)
  if may_be_anywhere or text.starts_with("\n") {
    @messages = [text]
    return
  }

  @messages = [concat(["\n", text])]
  for prompt in @prompts {
    @messages.append([concat([prompt, text]), concat([prompt, " ", text])])
  }
}

// Starts to notice each prompt, however briefly it stands. Nothing ends the line of a prompt whose
// answer was sent already, so the next one needn't begin a line.
pub fn Watcher.look_for_brief_prompts(edit self) {
  @brief_prompts = @prompts.map(prompt => copy prompt[prompt.skip(0, "\n")..])
}

// Returns whether there has been such a prompt since the previous call.
pub fn Watcher.take_brief_prompt(edit self) -> Bool { replace(edit @has_shown_prompt, false) }

// What's kept has room for a prompt, a space and a heading.
fn Watcher.forget_old_output(edit self) {
  longest = (@prompts + @headings + @messages).map(pattern => pattern.size).max() else 0
  @recent.text = copy @recent.text.last_items(2 * longest + 1)
}

// Whether the output so far ends with a prompt.
pub fn Watcher.is_at_prompt(self) -> Bool { @prompts.any(prompt => @recent.text.ends_with(prompt)) }

// A line that's sent to the program ends the prompt's line, though the program doesn't print that.
pub fn Watcher.end_line(edit self) { _ = @recent.push('\n') }
