// The plan is the institute's JSON file. It says how to talk to the program, and what time the
// learner is allowed.
import json { Json }
import time
import ./requests
import ./visible { visible_message, visible_text }

// A year is far beyond any session, and keeps sums of allowances well inside a Duration's range.
pub const longest_allowance = 8760h

pub type Allowance = Duration where 0s <= it <= longest_allowance

// An allowance as the plan writes it, such as "90s" or "1h30m".
pub data Span { length: Allowance }

pub Span is Shown {
  fn text(self) -> Text { time.format_duration(@length) }
}

pub Span is FromText {
  misfit = "must be a length of time up to a year, such as 90s or 1h30m"

  fn read(text: Str) -> Span? {
    Span { length: try Allowance.of(try time.parse_duration(text)) }
  }
}

pub type PositiveSpan = Span where it.length > 0s, "must be more than 0s"

// Text to look for in the output. A line break at either end ties it to that end of a line.
type Cue = Text where has_visible_text(it), "can't be blank"
type Message = Text where not has_only_line_breaks(visible_message(it).0), "can't be blank"
type Prompts = List<Cue> where not it.is_empty(), "needs at least one prompt"
type Line = Text where has_visible_text(it) and not it.contains("\n"), "must be one line of text"

// Some programs take a carriage return for Enter, and would then skip two questions.
type SkipLine = Text
  where not it.contains("\n") and not it.contains("\r"), "can't have a line break"

type SkipCount = Int where it >= 1, "must be 1 or more"

// The line that makes the program skip a question or a whole section, and how often it may be sent.
pub data MoveOn is Json { line: SkipLine, at_most: SkipCount }

pub data Section is Json {
  name: Line,
  // The line that the program prints when it comes to this section.
  heading: Line,
  limit: PositiveSpan,
  // The most time that may be carried into this section.
  carry_cap: Span = Span { length: 0s },
  // Without it, the session ends when this section's time runs out.
  move_on: MoveOn? = none,
}

type Sections = List<Section> where has_distinct_headings(it), "can't repeat a heading"

// The breaks that the institute approves: how many, and how long each may be.
pub data Breaks is Json { count: Size, length: PositiveSpan }

pub data Plan is Json {
  prompts: Prompts,
  save_command: Line,
  // What the program prints once it has saved. Without it, the program has all of `save_wait`.
  saved_message: Message? = none,
  // How long the program may take over each line, after /send or once the session has ended.
  save_wait: PositiveSpan = Span { length: 30s },
  // Whether a blank line is sent to the program. Some programs skip one without prompting again.
  blank_answers: Bool = true,
  session_limit: PositiveSpan,
  idle_limit: PositiveSpan? = none,
  breaks: Breaks? = none,
  // A warning is given when this much is left of an allowance.
  warnings: List<PositiveSpan> = [Span { length: 1m }, Span { length: 10s }],
  sections: Sections = [],
  // Whether a section that runs out gets back the time that was carried out of it.
  give_back: Bool = false,
}
  where not skip_lines(sections).has(save_command), "a move_on line can't be the save command",
    blank_answers or not skip_lines(sections).any(line => requests.is_blank_line(line)),
    "a move_on line can't be blank while blank_answers is false"

fn skip_lines(sections: [Section]) -> List<Text> {
  sections.filter_map(section => section.move_on?.line)
}

fn has_only_line_breaks(text: [u8]) -> Bool { text.all(byte => byte == '\n') }

fn has_visible_text(text: Str) -> Bool { not has_only_line_breaks(visible_text(text)) }

fn has_distinct_headings(sections: [Section]) -> Bool {
  Set.of(sections.map(section => visible_text(section.heading))).size == sections.size
}

// Unknown fields are refused, since a misspelled limit would otherwise be no limit at all.
pub fn parse(source: [u8]) -> Plan { json.decode_strict<Plan>(source) }
