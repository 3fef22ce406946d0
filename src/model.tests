// A plain model of a whole session, in milliseconds. From a drawn story it works out what the
// program and the learner do, and what the statement has to say. It shares no code with the rules.
import exec { ScriptStep }

pub type Seconds = Int where 0 <= it <= 70
type Part = Int where 0 <= it <= 2

// The program takes `delay` and may print a heading. The learner may rest, and then thinks.
pub data Question { delay: Seconds, part: Part?, rest: Seconds?, thinking: Seconds }

// The program takes `closing` over its last piece of work, which is to save if it's asked to.
pub data Story { questions: List<Question>, closing: Seconds }

pub const limits = `"session_limit": "150s", "idle_limit": "60s", "save_wait": "2h", `
  + `"breaks": {"count": 2, "length": "40s"}, "sections": [`
  + `{"name": "S0", "heading": "PART 0", "limit": "80s", "carry_cap": "5s"},`
  + `{"name": "S1", "heading": "PART 1", "limit": "30s", "carry_cap": "50s"},`
  + `{"name": "S2", "heading": "PART 2", "limit": "20s", "carry_cap": "70s"}]`

// Each step of the learner's takes this much extra, so that none ties with a deadline.
const extra_ms = 7

// A prompt counts after this much silence.
const settle_ms = 20

// The wrapper looks this long for waiting answers before it ends a session.
const last_look_ms = 1

// A section's own time and its carried time are kept in two pots.
data Pots {
  limit: Int,
  cap: Int,
  own: Int,
  carried: Int = 0,
  carried_in: Int = 0,
  carried_out: Int = 0,
  used: Int = 0,
  is_seen: Bool = false,
}

fn pots(limit: Int, cap: Int) -> Pots {
  Pots { limit: limit * 1000, cap: cap * 1000, own: limit * 1000 }
}

pub data Model {
  // What the program does, and what the learner types and when.
  script: List<ScriptStep> = [],
  typing: List<(Int, Text)> = [],
  // All that the program has to be sent.
  sent: Text = "",
  now: Int = 0,
  thinking: Int = 0,
  delays: Int = 0,
  rested: Int = 0,
  before_sections: Int = 0,
  breaks_taken: Int = 0,
  sections: List<Pots> = [pots(80, 5), pots(30, 50), pots(20, 70)],
  part: Int? = none,
  // Why the session ended, unless the program came to its own end.
  ending: Text? = none,
}

fn Model.delay(edit self, ms: Int) {
  @now += ms
  @delays += ms
}

fn Model.work(edit self, ms: Int) {
  @script.push(:sleep(ms * 1ms))
  @delay(ms)
}

fn Model.prompt(edit self, text: Str) {
  @script.push(:stdout(text))
  @delay(settle_ms)
}

fn Model.send(edit self, line: Str) {
  @script.push(:read_until("{line}\n"))
  @sent.add("{line}\n")
}

fn Model.charge(edit self, ms: Int) {
  @now += ms
  @thinking += ms
  if @part is some(part) {
    edit section = @sections[part]
    from_carried = min(ms, section.carried)
    section.carried -= from_carried
    section.own -= ms - from_carried
    section.used += ms
  } else {
    @before_sections += ms
  }
}

// Spends a stretch between two of the learner's lines, or as much of it as they're allowed.
fn Model.think(edit self, ms: Int) {
  if @ending is not none { return }
  var rooms: List<(Int, Text)> = [(150_000 - @thinking, "the session's time ran out")]
  if @part is some(part) {
    rooms.push((@sections[part].own + @sections[part].carried, "the section's time ran out"))
  }

  rooms.push((60_000, "nothing was entered for too long"))
  (room, reason) = rooms.sorted_by(each_room => each_room.0)[0]
  @charge(min(ms, room))
  if ms >= room {
    @ending = reason
    @delay(last_look_ms)
  }
}

// The learner asks for a break, and is away for this long whether or not they get one.
fn Model.rest(edit self, ms: Int) {
  var approved = 0
  if @ending is none and @breaks_taken < 2 {
    @breaks_taken += 1
    approved = min(ms, 40_000)
    @now += approved
    @rested += approved
  }

  @think(ms - approved)
}

fn Model.enter(edit self, part: Int) {
  if not @sections[part].is_seen and @part is some(previous) {
    carried = min(@sections[previous].own, @sections[part].cap)
    @sections[previous].own -= carried
    @sections[previous].carried_out += carried
    @sections[part].carried = carried
    @sections[part].carried_in = carried
  }

  @sections[part].is_seen = true
  @part = part
}

// The learner carries on with the question even if the session ends meanwhile.
fn Model.ask(edit self, question: Question, answer: Str) {
  @work(question.delay * 1000)
  @prompt(if question.part is some(part) { "PART {part}\nQ> " } else { "Q> " })
  if question.part is some(part) { @enter(part) }

  var at = @now
  if question.rest is some(seconds) {
    away = seconds * 1000 + extra_ms
    @typing.append([(at + extra_ms, "/break\n"), (at + extra_ms + away, "/resume\n")])
    at += extra_ms + away
    @think(extra_ms)
    @rest(away)
  }

  thought = question.thinking * 1000 + extra_ms
  @typing.push((at + thought, "{answer}\n"))
  @think(thought)
  if @ending is none { @send(answer) }
}

pub fn play(story: Story) -> Model {
  var model = Model {}
  for index, question in story.questions {
    if model.ending is none { model.ask(question, "answer {index}") }
  }

  if model.ending is none {
    model.work(story.closing * 1000 + extra_ms)
  } else {
    model.send("SAVE")
    model.work(story.closing * 1000)
    model.prompt("Saved.\n> ")
    model.script.push(:read_to_end)
  }

  model
}

pub fn in_tenths(ms: Int) -> Text {
  hours = if ms < 3_600_000 {
    "{ms / 60_000}"
  } else {
    "{ms / 3_600_000}:{(ms / 60_000 % 60).zero_pad(2)}"
  }

  "{hours}:{(ms / 1000 % 60).zero_pad(2)}.{ms / 100 % 10}"
}

// Returns the statement's rows, with one space between words.
pub fn Model.statement(self) -> List<Text> {
  is_saved = @ending is not none
  var rows: List<Text> = [
    "Thinking {in_tenths(@thinking)} of 2:30.0 allowed",
    "Program delays {in_tenths(@delays)} (not charged)",
    "Breaks {in_tenths(@rested)} (not charged), {@breaks_taken} of 2 taken",
    "Total {in_tenths(@now)}",
    "Ended because " + (@ending else "the program ended"),
    if is_saved {
      "Save command sent, and the program prompted again"
    } else {
      "Save command not sent, as the program had ended"
    },
    if is_saved { "Program stopped" } else { "Program exited with code 0" },
  ]

  rows.push("Section Limit Carried in Used Carried out Unused")
  for index, section in @sections {
    var amounts: List<Int> = [section.limit]
    if section.is_seen {
      unused = section.own + section.carried
      amounts.append([section.carried_in, section.used, section.carried_out, unused])
    }

    rows.push("S{index} " + amounts.map(ms => in_tenths(ms)).join(" "))
  }

  if @before_sections > 0 {
    rows.push("(before any section) {in_tenths(@before_sections)}")
  }

  rows
}
