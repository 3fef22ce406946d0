// A plain model of a whole session, in milliseconds. From a drawn story it works out what the
// program and the learner do, and what the statement has to say. It shares no code with the rules.
import exec { ScriptStep }

pub type Seconds = Int where 0 <= it <= 70
pub type Part = Int where 0 <= it <= 2

// The program takes `delay`, may show a false prompt for a while, and may print a heading. The
// learner typed the answer along with the one before, or else may rest, and then thinks. If
// blank lines aren't answers, they may enter one first, after `blank`, and another as they rest.
// They may try /next before they answer, and may go on typing when the section's time is up.
pub data Question {
  delay: Seconds,
  false_prompt: Seconds?,
  part: Part?,
  is_typed_ahead: Bool,
  blank: Seconds?,
  rest: Seconds?,
  thinking: Seconds,
  tries_next: Bool,
  types_late: Bool,
}

pub table WayOut | reason: Str {
  quit           | "you quit"
  signal         | "it was interrupted"
  close_input    | "the input ended"
}

// The learner leaves this long after the start, whatever is going on by then.
type Elapsed = Int where 0 <= it <= 200
pub data Leaving { way: WayOut, after: Elapsed }

pub type Action = type_text(Text) | send_signal | close_input

// The program takes `closing` over its last piece of work, which is to save if it's asked to. If
// the session ends at a pause, it takes the first save command for Enter.
pub data Story {
  questions: List<Question>,
  closing: Seconds,
  leaving: Leaving?,
  ends_at_pause: Bool,
}

// The plan's terms, in seconds.
type LimitSeconds = Int where 1 <= it <= 150
type BreakCount = Int where 0 <= it <= 2
type SkipCount = Int where 1 <= it <= 6
pub data SectionTerms { limit: LimitSeconds, cap: Seconds, skips: SkipCount? }
pub data BreakTerms { count: BreakCount, length: LimitSeconds }
type AllSectionTerms = List<SectionTerms> where it.size <= 3

pub data Terms {
  session: LimitSeconds,
  idle: LimitSeconds?,
  breaks: BreakTerms?,
  sections: AllSectionTerms,
  has_saved_message: Bool,
  blank_answers: Bool,
  give_back: Bool,
}

// Returns the plan's fields, apart from its prompts and its save command.
pub fn Terms.json(self) -> Text {
  var sections = List<Text>()
  for index, section in @sections {
    move_on = section.skips.map(most => "\{\"line\": \"PASS {index}\", \"at_most\": {most}}")
    sections.push(
      "\{\"name\": \"S{index}\", \"heading\": \"PART {index}\", "
        + (move_on.map(parts => "\"move_on\": {parts}, ") else "")
        + "\"limit\": \"{section.limit}s\", \"carry_cap\": \"{section.cap}s\"}"
    )
  }

  var fields: List<Text> = [
    "\"session_limit\": \"{@session}s\"",
    "\"save_wait\": \"{save_wait_ms / 1000}s\"",
    `"sections": [` + sections.join(", ") + "]",
  ]
  if @idle is some(idle) { fields.push("\"idle_limit\": \"{idle}s\"") }
  if @breaks is some(breaks) {
    fields.push("\"breaks\": \{\"count\": {breaks.count}, \"length\": \"{breaks.length}s\"}")
  }

  if @has_saved_message { fields.push(`"saved_message": "Saved."`) }
  if not @blank_answers { fields.push(`"blank_answers": false`) }
  if @give_back { fields.push(`"give_back": true`) }
  fields.join(", ")
}

// Each step of the learner's takes this much extra, so that none ties with a deadline.
const extra_ms = 7

// Likewise for leaving, which mustn't tie with any other step either.
const leaving_extra_ms = 3

// This is longer than the program ever takes over a line.
const save_wait_ms = 7_200_000

// A prompt counts after this much silence.
const settle_ms = 20
const flicker_ms = 5

// The wrapper looks this long for waiting answers before it acts on a deadline or ends a move.
const last_look_ms = 1

const move_wait_ms = 3000

// A section's own time and its carried time are kept in two pots.
data Pots {
  limit: Int,
  cap: Int,
  own: Int,
  carried: Int = 0,
  carried_in: Int = 0,
  // How much has gone to each section.
  carried_to: [Int; 3] = [0; 3],
  used: Int = 0,
  is_seen: Bool = false,
  // How often it has been skipped, once it's closed.
  skipped: Int? = none,
}

fn pots(terms: SectionTerms) -> Pots {
  Pots { limit: terms.limit * 1000, cap: terms.cap * 1000, own: terms.limit * 1000 }
}

pub data Model {
  terms: Terms,
  leaving: Leaving?,
  // What the program does, and what the learner does and when.
  script: List<ScriptStep> = [],
  actions: List<(Int, Action)> = [],
  // All that the program has to be sent.
  sent: Text = "",
  is_saved: Bool = false,
  is_saved_twice: Bool = false,
  now: Int = 0,
  last_answer_at: Int = 0,
  was_last_skipped: Bool = false,
  no_skip_before: Int = 0,
  // The thinking since the learner's last line, in sections whose time ran out.
  idle: Int = 0,
  thinking: Int = 0,
  delays: Int = 0,
  rested: Int = 0,
  moved: Int = 0,
  before_sections: Int = 0,
  breaks_taken: Int = 0,
  sections: List<Pots>,
  part: Int? = none,
  // Why the session ended, unless the program came to its own end.
  ending: Text? = none,
}

fn Leaving.at(self) -> Int { @after * 1000 + leaving_extra_ms }

fn Leaving.action(self) -> Action {
  match @way {
    :quit => :type_text("/quit\n")
    :signal => :send_signal
    :close_input => :close_input
  }
}

// Returns how much of the next stretch is left before the learner leaves, and ends the session if
// that's not all of it.
fn Model.stay(edit self, ms: Int) -> Int {
  leaving = @leaving else return ms
  if @ending is not none or @now + ms <= leaving.at() { return ms }
  @ending = leaving.way.reason
  leaving.at() - @now
}

// Like `stay`, where the save command would go out as soon as the session ends.
fn Model.stay_at_prompt(edit self, ms: Int) -> Int {
  stayed = @stay(ms)
  if stayed < ms and @leaving?.way == :signal { @delay(last_look_ms) }
  stayed
}

fn Model.type_line(edit self, at: Int, line: Str) { @actions.push((at, :type_text("{line}\n"))) }

fn Model.skips_allowed(self) -> Int? { try @terms.sections[try @part].skips }

fn Model.is_moving(self) -> Bool {
  @ending is none and @part is some(part) and @sections[part].skipped is not none
}

fn Model.delay(edit self, ms: Int) {
  was_moving = @is_moving()
  stayed = @stay(ms)
  moved = if was_moving { stayed } else { 0 }
  @now += ms
  @moved += moved
  @delays += ms - moved
}

fn Model.work(edit self, ms: Int) {
  @script.push(:sleep(ms * 1ms))
  @delay(ms)
}

fn Model.prompt(edit self, text: Str) {
  @script.push(:stdout(text))
  @delay(settle_ms)
}

fn Model.send(edit self, line: Str) {
  @script.push(:read_until("{line}\n"))
  @sent.add("{line}\n")
}

fn Model.charge(edit self, ms: Int) {
  @now += ms
  @thinking += ms
  if @part is some(part) {
    edit section = @sections[part]
    from_carried = min(ms, section.carried)
    section.carried -= from_carried
    section.own -= ms - from_carried
    section.used += ms
  } else {
    @before_sections += ms
  }
}

const section_is_over = "the section's time ran out"

// Returns how long the learner may think before their next line, and what happens then.
fn Model.room(self) -> (Int, Text) {
  var rooms: List<(Int, Text)> = [(@terms.session * 1000 - @thinking, "the session's time ran out")]
  if @part is some(part) {
    rooms.push((@sections[part].own + @sections[part].carried, section_is_over))
  }

  if @terms.idle is some(idle) {
    rank = if @skips_allowed() is none and @returnable().sum() == 0 { rooms.size } else { 1 }
    rooms.insert(rank, (idle * 1000 - @idle, "nothing was entered for too long"))
  }

  rooms.sorted_by(each_room => each_room.0)[0]
}

// Returns what the current section could have back from each, without overdrawing it.
fn Model.returnable(self) -> List<Int> {
  part = @part else return []
  if not @terms.give_back or @sections[part].skipped is not none { return [] }
  List.filled_by(@sections.size, other => {
    min(@sections[part].carried_to[other], @sections[other].own + @sections[other].carried)
  })
}

// Whether the next deadline will only bring time back.
fn Model.is_reprieved(self) -> Bool {
  @ending is none and @room().1 == section_is_over and @returnable().sum() > 0
}

// Carried time that has been spent is made good out of the receiving section's own.
fn Model.give_back(edit self) {
  part = @part else panic("there's no section to give to")
  for other, ms in @returnable() {
    edit receiver = @sections[other]
    from_carried = min(ms, receiver.carried)
    receiver.carried -= from_carried
    receiver.own -= ms - from_carried
    receiver.carried_in -= ms
    @sections[part].carried_to[other] -= ms
    @sections[part].own += ms
  }
}

// Many extras can add up to a whole second. A line that would then come during the last look, where
// it may be taken or refused, is put off a little.
fn Model.untied(self, ms: Int) -> Int {
  if @ending is not none { return ms }
  room = @room().0
  var deadlines: List<Int> = [room]
  if @is_reprieved() {
    var later = copy self
    later.charge(room)
    later.idle += room
    later.give_back()
    deadlines.push(room + last_look_ms + later.room().0)
  }

  var put_off = ms
  for deadline in deadlines {
    if 0 <= put_off - deadline <= last_look_ms { put_off += extra_ms }
  }

  put_off
}

// Spends a stretch between two of the learner's lines, or as much of it as they're allowed.
fn Model.think(edit self, ms: Int) {
  if @ending is not none { return }
  (room, reason) = @room()
  @charge(@stay_at_prompt(min(ms, room)))
  if @ending is not none or ms < room {
    @idle = 0
  } else if @is_reprieved() {
    @idle += room
    @delay(last_look_ms)
    if @ending is none { @give_back() }
    @think(ms - room - last_look_ms)
  } else if reason == section_is_over and @skips_allowed() is not none {
    @idle += room
    @delay(last_look_ms)
    @close(move_wait_ms)
  } else {
    @ending = reason
    @delay(last_look_ms)
  }
}

fn Model.close(edit self, wait_ms: Int) {
  @sections[@part else panic("there's no section to close")].skipped = 0
  @no_skip_before = @now + wait_ms
}

// Returns whether the question was skipped. If it wasn't, the session has ended at its prompt.
fn Model.skip(edit self, question: Question) -> Bool {
  wait_ms = max(@no_skip_before - @now, 0)
  if question.types_late and wait_ms > extra_ms {
    // Half a line would spoil a /quit.
    half = if @leaving?.way == :quit { "" } else { "half" }
    @actions.push((@now + extra_ms, :type_text("late\n{half}")))
    @idle = 0
  }

  waited = @stay_at_prompt(wait_ms)
  @now += waited
  @moved += waited

  part = @part else panic("there's no section to skip")
  skipped = @sections[part].skipped else panic("the section is open")
  if @ending is none and skipped == @skips_allowed() { @ending = "the program didn't move on" }
  if @ending is not none { return false }
  @sections[part].skipped = skipped + 1
  @send("PASS {part}")
  @was_last_skipped = true
  true
}

// The learner asks for a break, and stays away whether or not they get one. Returns for how long.
fn Model.rest(edit self, ms: Int) -> Int {
  var approved = 0
  if @ending is none and @terms.breaks is some(breaks) and @breaks_taken < breaks.count {
    @breaks_taken += 1
    approved = @stay_at_prompt(min(ms, breaks.length * 1000))
    @now += approved
    @rested += approved
  }

  unapproved = @untied(ms - approved)
  @think(unapproved)
  approved + unapproved
}

fn Model.enter(edit self, part: Int) {
  if @is_moving() and @sections[part].skipped is none { @delay(last_look_ms) }
  if @part != part { @no_skip_before = 0 }
  if not @sections[part].is_seen and @part is some(previous) {
    carried = min(@sections[previous].own, @sections[part].cap)
    @sections[previous].own -= carried
    @sections[previous].carried_to[part] = carried
    @sections[part].carried = carried
    @sections[part].carried_in = carried
  }

  @sections[part].is_seen = true
  @part = part
  if @room().0 == 0 and @is_reprieved() { @give_back() }
}

// The program shows what looks like a prompt, and works on. That's a delay, unless a deadline comes
// first, since the wrapper can't know better by then. A line that's due would go to such a prompt,
// so then it's only shown for less than the time in which a prompt settles.
fn Model.show_false_prompt(edit self, ms: Int, is_line_due: Bool) {
  @script.push(:stdout("Loading> "))
  if is_line_due {
    @work(flicker_ms)
  } else {
    @work(settle_ms)
    var misled = copy self
    misled.think(ms)
    if misled.ending is not none {
      self = misled
      return
    }

    // If the section closes, the program goes on before the move's wait is over.
    if misled.is_moving() {
      misled.script.push(:sleep((misled.now - @now) * 1ms))
      self = misled
    }

    // What was given back meanwhile stays given back.
    if @is_reprieved() and ms >= @room().0 { @give_back() }
    @work(if @is_moving() { flicker_ms } else { ms })
  }

  @script.push(:stdout("done\n"))
}

// Returns how long the learner thinks before they enter a blank line, if they do.
fn Model.blank_after(self, question: Question) -> Int? {
  if @terms.blank_answers { none } else { (try question.blank) * 1000 + extra_ms }
}

// The learner carries on with the question even if the session ends meanwhile, but not if the
// section closes.
fn Model.reply(edit self, question: Question, answer: Str) {
  var at = @now
  if @blank_after(question) is some(ms) {
    lead = @untied(ms)
    @think(lead)
    if @is_moving() { return }
    at += lead
    @type_line(at, "")
  }

  if question.rest is some(seconds) {
    lead = @untied(extra_ms)
    @think(lead)
    if @is_moving() { return }
    at += lead
    @type_line(at, "/break")
    if @blank_after(question) is not none { @type_line(at, " \t") }
    at += @rest(seconds * 1000 + extra_ms)
    if @is_moving() { return }
    @type_line(at, "/resume")
  }

  thought = @untied(question.thinking * 1000 + extra_ms)
  @think(thought)
  if @is_moving() { return }
  @last_answer_at = at + thought
  if question.tries_next {
    @type_line(@last_answer_at, "/next")
    if @ending is none and @skips_allowed() is not none { return @close(wait_ms: 0) }
  }

  @type_line(@last_answer_at, answer)
}

// Returns whether the question was answered in time or skipped. If not, the program is left at a
// prompt.
fn Model.ask(edit self, question: Question, answer: Str) -> Bool {
  is_typed_ahead = question.is_typed_ahead and not @was_last_skipped
  @was_last_skipped = false
  @work(question.delay * 1000)
  if question.false_prompt is some(seconds) {
    is_line_due = is_typed_ahead or @is_moving() or @ending is not none
    @show_false_prompt(seconds * 1000 + extra_ms, is_line_due)
    if not is_line_due and @ending is not none { return false }
  }

  @prompt(if question.part is some(part) { "PART {part}\nQ> " } else { "Q> " })
  if @ending is none and question.part is some(part) and part < @sections.size { @enter(part) }

  if is_typed_ahead {
    if @blank_after(question) is not none { @type_line(@last_answer_at, "") }
    @type_line(@last_answer_at, answer)

    // It costs nothing, and is delivered even if its section has no time left.
    if not @is_moving() { @think(0) }
  } else {
    if not @is_moving() { @reply(question, answer) }
    if @is_moving() { return @skip(question) }
    if @ending is not none { return false }
  }

  @send(answer)
  true
}

pub fn play(terms: Terms, story: Story) -> Model {
  var model = Model {
    terms,
    leaving: story.leaving,
    sections: terms.sections.map(section => pots(section)),
  }

  if story.leaving is some(leaving) { model.actions.push((leaving.at(), leaving.action())) }
  for index, question in story.questions {
    if model.ask(question, "answer {index}") { continue }
    model.is_saved = true
    if story.ends_at_pause and terms.has_saved_message {
      model.is_saved_twice = true
      model.send("SAVE")
      model.prompt("Q> ")
      model.delay(save_wait_ms - settle_ms)
    }

    model.send("SAVE")
    sent_at = model.now
    model.work(story.closing * 1000)
    model.prompt("Saved.\n> ")
    if not terms.has_saved_message { model.delay(sent_at + save_wait_ms - model.now) }
    model.script.push(:read_to_end)
    return model
  }

  model.work(story.closing * 1000 + extra_ms)
  model
}

pub fn in_tenths(ms: Int) -> Text {
  hours = if ms < 3_600_000 {
    "{ms / 60_000}"
  } else {
    "{ms / 3_600_000}:{(ms / 60_000 % 60).zero_pad(2)}"
  }

  "{hours}:{(ms / 1000 % 60).zero_pad(2)}.{ms / 100 % 10}"
}

table save_outcome(is_saved: Bool, is_saved_twice: Bool, has_saved_message: Bool) -> Str {
  false | _     | _     => "not sent, as the program had ended"
  true  | true  | _     => "sent twice, and the program confirmed it"
  true  | false | true  => "sent, and the program confirmed it"
  true  | false | false => "sent, and the program prompted again"
}

// Returns the statement's rows, with one space between words.
pub fn Model.statement(self) -> List<Text> {
  var rows: List<Text> = [
    "Thinking {in_tenths(@thinking)} of {in_tenths(@terms.session * 1000)} allowed",
    "Program delays {in_tenths(@delays)} (not charged)",
    "Breaks {in_tenths(@rested)} (not charged), "
      + "{@breaks_taken} of {@terms.breaks?.count else 0} taken",
    "Total {in_tenths(@now)}",
    "Ended because " + (@ending else "the program ended"),
    "Save command " + save_outcome(@is_saved, @is_saved_twice, @terms.has_saved_message),
    if @is_saved { "Program stopped" } else { "Program exited with code 0" },
  ]

  if @sections.is_empty() { return rows }
  can_move = @terms.sections.any(section => section.skips is not none)
  if can_move {
    rows.insert(3, "Moving on {in_tenths(@moved)} (not charged)")
  }

  last_column = if can_move { " Skipped" } else { "" }
  rows.push("Section Limit Carried in Used Carried out Unused{last_column}")
  for index, section in @sections {
    var amounts: List<Int> = [section.limit]
    if section.is_seen {
      unused = section.own + section.carried
      amounts.append([section.carried_in, section.used, section.carried_to.sum(), unused])
    }

    skipped = if section.skipped is some(count) { " {count}" } else { "" }
    rows.push("S{index} " + amounts.map(ms => in_tenths(ms)).join(" ") + skipped)
  }

  if @before_sections > 0 {
    rows.push("(before any section) {in_tenths(@before_sections)}")
  }

  rows
}
