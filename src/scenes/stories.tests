// Whole sessions that are drawn at random, and compared with the model in src/model.tests.
import unix { SignalKind }
import server/scenarios
import /src/model { BreakTerms, SectionTerms, Story, Terms }
import ./setup { stated_rows, with_session }

with scenarios

fn compare_with_model(terms: Terms, story: Story) {
  expected = model.play(terms, story)
  with_session(terms.json(), expected.script, learner => {
    start = Clock.monotonic()
    var exit_code = 0
    for (at, action) in expected.actions.sorted_by(timed => timed.0) {
      if learner.wait_for_exit(start + at * 1ms - Clock.monotonic()) is not none { break }
      match action {
        :type_text(text) => learner.type_text(text)
        :send_signal => {
          learner.signal(:term)
          exit_code = Int(SignalKind.term.exit_code())
        }
        :close_input => {
          learner.close_input()
          break
        }
      }
    }

    expect learner.wait_for_exit(expected.now * 1ms + 1s) == exit_code
    passed = Clock.monotonic() - start
    rows = stated_rows(learner.stdout())
    expect Exec.stdin_of(0) == expected.sent
    expect rows == expected.statement()
    expect rows.has("Total {model.in_tenths(passed.ms())}") and passed == expected.now * 1ms
  })
}

// Many drawn plans end a session early. This one has every kind of limit, and room to meet them.
const full_terms = Terms {
  session: 150,
  idle: 60,
  breaks: BreakTerms { count: 2, length: 40 },
  sections: [
    SectionTerms { limit: 80, cap: 5, skips: none },
    SectionTerms { limit: 30, cap: 50, skips: none },
    SectionTerms { limit: 20, cap: 70, skips: none },
  ],
  has_saved_message: false,
  blank_answers: false,
  give_back: false,
}

test "a whole session agrees with a plain model" (story: Story) {
  set_time_limit(120s)
  compare_with_model(full_terms, story)
}

test "a whole session agrees with a plain model when sections move on" (story: Story) {
  set_time_limit(120s)
  sections: List<SectionTerms> = [
    SectionTerms { limit: 40, cap: 5, skips: 6 },
    SectionTerms { limit: 20, cap: 50, skips: 4 },
    SectionTerms { limit: 10, cap: 70, skips: 2 },
  ]
  compare_with_model(Terms { ..full_terms, sections }, story)
}

test "a whole session agrees with a plain model under any plan" (terms: Terms, story: Story) {
  set_time_limit(120s)
  compare_with_model(terms, story)
}

const quick = model.Question {
  delay: 0,
  false_prompt: none,
  part: none,
  is_typed_ahead: false,
  blank: none,
  rest: none,
  thinking: 0,
  tries_next: false,
  types_late: false,
}

// Few drawn stories last until a return. So these begin by carrying time into both of the other
// sections, along a chain or each from the first, and then go back.
test "a whole session agrees with a plain model when time is given back" (
  story: Story,
  is_chain: Bool,
) {
  set_time_limit(120s)
  sections: List<SectionTerms> = [
    SectionTerms { limit: 60, cap: 0, skips: 6 },
    SectionTerms { limit: 20, cap: 25, skips: 4 },
    SectionTerms { limit: 10, cap: 30, skips: none },
  ]
  parts: List<model.Part> = if is_chain { [0, 1, 2, 0] } else { [0, 1, 0, 2, 0] }
  opening = parts.map(part => model.Question { ..quick, part, thinking: 3 })
  compare_with_model(
    Terms { ..full_terms, sections, give_back: true },
    Story { ..story, questions: opening + story.questions },
  )
}

test "an answer that would tie with the last look doesn't confuse the model" {
  story = Story {
    questions: List.filled(143, quick),
    closing: 0,
    leaving: none,
    ends_at_pause: false,
  }

  compare_with_model(Terms { ..full_terms, session: 1 }, story)
}
