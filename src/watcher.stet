// Watches the program's output for its prompts, its section headings and its word that it has
// saved. It compares what a reader would see, and not the bytes.
import ./visible { Visible, visible_message, visible_text }

pub type Watcher {
  prompts: List<List<u8>>,
  // Each has a line break at both ends, so that it only matches a whole line.
  headings: List<List<u8>>,
  pub readonly last_heading: Size? = none,
  // The saved message, once with each thing that may come before it.
  messages: List<List<u8>> = [],
  message_count: Int = 0,
  // The prompts, once they're looked for anywhere in the output.
  brief_prompts: List<List<u8>> = [],
  has_shown_prompt: Bool = false,
  // The end of the output. It begins as a line break, since the output starts on a line of its own.
  recent: Visible = Visible.after_line_break(),
}

pub fn Watcher.new(prompts: [Text], headings: [Text] = []) -> Watcher {
  Watcher {
    prompts: prompts.map(prompt => visible_text(prompt)),
    headings: headings.map(heading => visible_text("\n{heading}\n")),
  }
}

// Takes the next piece of output, and returns whether a reader would see any of it. A program
// that's behind already has a line when it prompts, so nothing ends the prompt's line before a
// heading.
pub fn Watcher.read(edit self, output: [u8], may_be_behind: Bool = false) -> Bool {
  var has_visible_text = false
  for byte in output {
    if not @recent.push(byte) { continue }
    has_visible_text = true
    if byte == '\n' and @heading_at_end(may_be_behind) is some(index) { @last_heading = index }
    if @brief_prompts.any(prompt => @recent.text.ends_with(prompt)) { @has_shown_prompt = true }
    if @messages.any(message => @recent.text.ends_with(message)) { @message_count += 1 }
  }

  @forget_old_output()
  has_visible_text
}

// Returns the position of the heading that the output so far ends with.
fn Watcher.heading_at_end(self, may_follow_prompt: Bool) -> Size? {
  @headings.find_where(heading => {
    @recent.text.ends_with(heading) or (may_follow_prompt and @follows_prompt(heading[1..]))
  })
}

// Whether the output so far ends with a prompt and then this text.
fn Watcher.follows_prompt(self, text: [u8]) -> Bool {
  before = @recent.text.strip_suffix(text) else return false
  trimmed = before.strip_suffix(" ") else before
  @prompts.any(prompt => trimmed.ends_with(prompt))
}

// Returns the position of the last heading since the previous call. Earlier ones don't count, as
// they may have been a table of contents.
pub fn Watcher.take_heading(edit self) -> Size? { @last_heading.take() }

// Starts to look for the saved message in the output that's still to come. It has to begin a line
// or follow a prompt, unless it says otherwise. A program that's behind shows its prompt only after
// the save command was sent, so nothing has ended that line.
pub fn Watcher.watch_for_saved_message(edit self, message: Str) {
  (text, may_be_anywhere) = visible_message(message)
  if may_be_anywhere or text.starts_with("\n") {
    @messages = [text]
    return
  }

  @messages = [concat(["\n", text])]
  for prompt in @prompts {
    @messages.append([concat([prompt, text]), concat([prompt, " ", text])])
  }
}

// Returns how often the saved message has been printed since the previous call.
pub fn Watcher.take_message_count(edit self) -> Int { replace(edit @message_count, 0) }

// Starts to notice each prompt, however briefly it stands. Nothing ends the line of a prompt whose
// answer was sent already, so the next one needn't begin a line.
pub fn Watcher.watch_for_brief_prompts(edit self) {
  @brief_prompts = @prompts.map(prompt => copy prompt[prompt.skip(0, "\n")..])
}

// Returns whether there has been such a prompt since the previous call.
pub fn Watcher.take_brief_prompt(edit self) -> Bool { replace(edit @has_shown_prompt, false) }

// What's kept has room for a prompt, a space and a heading.
fn Watcher.forget_old_output(edit self) {
  longest = (@prompts + @headings + @messages).map(pattern => pattern.size).max() else 0
  @recent.keep_last(2 * longest + 1)
}

// Whether the output so far ends with a prompt.
pub fn Watcher.is_at_prompt(self) -> Bool { @prompts.any(prompt => @recent.text.ends_with(prompt)) }

// A line that's sent to the program ends the prompt's line, though the program doesn't print that.
pub fn Watcher.end_line(edit self) { _ = @recent.push('\n') }
