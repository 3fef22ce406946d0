import ./plan

test "the statement gives each account, and says what became of the save" {
  terms = plan.parse(`{"prompts": [">"], "save_command": "SAVE", "session_limit": "2h"}`)
  var state = Session.new(terms)
  state.pass_time(2.55s)
  state.note_settled_prompt()
  state.pass_time(61m)
  for line in ["un", "deux"] { state.answer(line) }
  _ = state.next_line()
  state.end(:program_ended)
  expect statement(state, :ended(:killed(11))) == """

    Statement of time
      Thinking         1:01:00.0 of 2:00:00.0 allowed
      Program delays   0:02.5 (not charged)
      Breaks           0:00.0 (not charged), 0 of 0 taken
      Total            1:01:02.5
      Ended because    the program ended
      Save command     not sent, as the program had ended
      Program          killed by signal 11
      Never asked for  1 line
    """
}

type Seconds = Int where 1 <= it <= 200
type Part = Int where 0 <= it <= 2
type Move = think(Seconds) | enter(Part) | ask_time
data PartTerms { limit: Seconds, cap: Seconds }

fn session_with(limit: Seconds, parts: [PartTerms]) -> Session {
  var sections = List<Text>()
  for index, part in parts {
    sections.push(
      "\{\"name\": \"S\", \"heading\": \"{index}\", "
        + "\"limit\": \"{part.limit}s\", \"carry_cap\": \"{part.cap}s\"}"
    )
  }

  fields = "\"session_limit\": \"{limit}s\", \"sections\": [{sections.join(", ")}]"
  Session.new(plan.parse(`{"prompts": [">"], "save_command": "SAVE", ` + fields + "}"))
}

// Finds out how long a learner really has, by letting the session run out.
fn seconds_until_cut_off(take state: Session) -> Int {
  var seconds = 0
  loop {
    state.enforce()
    if state.ending is not none { return seconds }
    state.pass_time(1s)
    seconds += 1
  }
}

// Reads the times in a notice that say what's left, which are all but the carried time.
fn seconds_stated(text: Str) -> List<Int> {
  text.cut_text(", with").0.words().filter_map(word => {
    (minutes, seconds) = word.trim_chars(ascii_set("[],.")).cut(':')
    (try minutes.to_int()) * 60 + try (try seconds).to_int()
  })
}

test "the least time that a notice states is the time that the learner has" (
  limit: Seconds,
  parts: [PartTerms; 3],
  moves: List<Move>,
) {
  var state = session_with(limit, parts)
  state.note_settled_prompt()
  for move in moves {
    match move {
      :think(seconds) => state.pass_time(seconds * 1s)
      :enter(part) => state.enter_section(part)
      :ask_time => state.request(:time)
    }

    for news in state.take_notices() {
      expect seconds_stated(notice(news)).min() == seconds_until_cut_off(state)
    }
  }
}
