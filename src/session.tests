fn session_for(limits: Str) -> Session {
  Session.new(plan.parse(`{"prompts": [">"], "save_command": "SAVE", ` + limits + "}"))
}

fn Session.wait(edit self, time: Total) {
  @pass_time(time)
  @enforce()
}

// Returns all that the program is to be sent now.
fn Session.sent(edit self) -> Text {
  var lines = List<Text>()
  while @next_line() is some(line) {
    lines.push(match line {
      :answer(bytes) => bytes.utf8_lossy()
      :skip(text) => text
      :save => "SAVE"
    })
  }

  lines.join(" ")
}

fn Session.prompt(edit self) -> Text {
  @note_visible_output()
  @note_settled_prompt()
  @sent()
}

const one_minute = `"session_limit": "1m"`

test "the clock runs from a prompt to its answer" {
  var session = session_for(one_minute)
  session.wait(1h)
  expect session.prompt() == ""
  session.wait(20s)
  session.answer("chien")
  expect session.sent() == "chien"
  session.wait(1h)
  expect session.accounts.time_left() == 40s and session.accounts.delays == 2h
}

test "lines that are typed ahead go one to a prompt, and cost nothing" {
  var session = session_for(one_minute)
  for line in ["un", "deux"] { session.answer(line) }
  expect session.sent() == "" and session.prompt() == "un"
  session.wait(1h)
  expect session.prompt() == "deux" and session.accounts.thinking == 0s
}

test "what only looked like a prompt is refunded" {
  var session = session_for(one_minute)
  _ = session.prompt()
  session.wait(50s)
  _ = session.prompt()
  expect session.accounts.time_left() == 1m and session.accounts.delays == 50s
}

test "at the deadline the program is saved, and a prompt acknowledges that but doesn't stop it" {
  var session = session_for(one_minute)
  _ = session.prompt()
  session.wait(1m - 1us)
  expect session.take_notices() == [:warning(:session, 1us)]
  expect session.sent() == "" and session.quiet_time() == 1us
  session.wait(1us)
  session.answer("late")
  expect session.take_notices() == [:ended(:out_of_time(:session)), :too_late]
  expect session.sent() == "SAVE" and not session.may_stop_program()
  expect session.prompt() == "" and session.save.stage is :prompted
  session.wait(30s - 1us)
  expect not session.may_stop_program() and session.quiet_time() == 1us
  session.wait(1us)
  expect session.may_stop_program() and session.save.stage is :prompted
  expect session.accounts.thinking == 1m
}

test "an answer that's found along with the deadline goes before the save" {
  var session = session_for(one_minute)
  _ = session.prompt()
  session.pass_time(61s)
  session.answer("chien")
  session.enforce()
  expect session.sent() == "chien"
  session.wait(29s)
  expect session.sent() == "" and session.prompt() == "SAVE"
}

test "the answers go in order, and then the save command, once" {
  var session = session_for(one_minute)
  for line in ["un", "deux"] { session.answer(line) }
  session.end(:quit)
  session.answer("trois")
  expect session.prompt() == "un" and session.prompt() == "deux" and session.prompt() == "SAVE"
  session.end(:quit)
  expect session.prompt() == "" and session.prompt() == ""
}

test "a program that stops prompting is sent everything, and gets time for each line" {
  var session = session_for(one_minute)
  for line in ["un", "deux"] { session.answer(line) }
  session.end(:quit)
  session.wait(30s)
  expect session.sent() == "un deux SAVE"
  for _ in 0..3 {
    session.wait(29s)
    expect session.prompt() == "" and not session.may_stop_program()
  }

  session.wait(30s)
  expect session.save.stage is :no_reply
}

// The learner has typed two lines and /send, and the program has been busy for 10 seconds.
fn waiting_after_send() -> Session {
  var session = session_for(one_minute)
  for line in ["un", "deux"] { session.answer(line) }
  session.wait(10s)
  session.request(:send)
  expect session.sent() == "" and session.take_notices() == [:send_put_off(20s)]
  session
}

test "a prompt that comes first spends the /send, and nothing counts as forced" {
  var session = waiting_after_send()
  expect session.prompt() == "un" and session.quiet_time() == forever
  session.wait(1h)
  expect session.sent() == "" and session.lag.forced_lines == 0
}

test "a /send that's still waiting when the session ends is dropped" {
  var session = waiting_after_send()
  session.end(:quit)
  session.wait(29s)
  expect session.sent() == "" and session.quiet_time() == 1s
  session.wait(1s)
  expect session.sent() == "un deux SAVE"
}

test "after the end, /send tells the time until the line really goes" {
  var session = waiting_after_send()
  session.end(:quit)
  session.wait(5s)
  has_printed = each(false, true)
  if has_printed { session.note_any_output() }
  session.request(:send)
  left = if has_printed { 25s } else { 15s }
  expect session.take_notices().last() == :send_put_off(left) and session.quiet_time() == left
  session.wait(left)
  expect session.sent() == if has_printed { "un deux SAVE" } else { "un" }
}

// Ends a session in which /send forced one line through, as far as the save command.
fn saving_after_send(limits: Str) -> Session {
  var session = session_for(limits)
  session.answer("un")
  session.wait(30s)
  session.request(:send)
  expect session.sent() == "un" and session.take_notices() == []
  session.end(:quit)
  expect session.prompt() == "SAVE"
  session
}

test "after /send, the program is stopped at a second prompt, or once it has had time to save" {
  var session = saving_after_send(one_minute)
  session.wait(29s)
  _ = session.prompt()
  session.wait(29s)
  expect not session.may_stop_program() and session.quiet_time() == 1s
  if each(true, false) { session.wait(1s) } else { _ = session.prompt() }
  expect session.save.stage is :prompted
}

test "after /send, the saved message doesn't stand in for the second prompt" {
  var session = saving_after_send(one_minute + `, "saved_message": "Saved"`)
  session.note_saved_message()
  _ = session.prompt()
  session.wait(29s)
  expect not session.may_stop_program()
  if each(true, false) { session.wait(1s) } else { _ = session.prompt() }
  expect session.save.stage is :prompted
}

test "after /send, a prompt that doesn't settle still restarts the wait, but not forever" {
  var session = saving_after_send(one_minute)
  for _ in 0..2 {
    session.wait(29s)
    session.note_brief_prompt()
    expect not session.may_stop_program()
  }

  session.wait(1s)
  expect session.may_stop_program()
}

test "with a saved message, false prompts don't use up the time for a backlog" {
  var session = session_for(one_minute + `, "saved_message": "Saved"`)
  for line in ["un", "deux"] { session.answer(line) }
  session.end(:quit)
  session.wait(30s)
  expect session.sent() == "un deux SAVE"

  // The last prompt within the 90 seconds for three lines comes at 80.
  for _ in 0..10 {
    session.wait(10s)
    session.note_brief_prompt()
    expect session.prompt() == "" and not session.may_stop_program()
  }

  expect session.quiet_time() == 10s
}

test "a saved message for the learner's own save counts only if no answer followed in the backlog" {
  (backlog, outdated) = each(("un SAVE", 0), ("SAVE un", 1), ("SAVE SAVE un SAVE", 2))
  var session = session_for(one_minute + `, "saved_message": "Saved"`)
  for line in backlog.words() { session.answer(line) }
  session.end(:quit)
  session.wait(30s)
  expect session.sent() == "{backlog} SAVE"
  if each(true, false) {
    for _ in 0..outdated { session.note_saved_message() }
  } else {
    // The messages never come, so the next one is for the second save command.
    expect session.prompt() == ""
    session.wait(30s)
    expect session.sent() == "SAVE"
  }

  expect session.save.confirmation is :missing
  session.note_saved_message()
  expect session.save.confirmation is :seen
}

test "an idle learner's session ends" {
  var session = session_for(`"session_limit": "1h", "idle_limit": "2m"`)
  _ = session.prompt()
  session.wait(2m)
  expect session.ending == :out_of_time(:idle) and session.sent() == "SAVE"
}

test "a break ends at /resume or an answer, and asking again doesn't lengthen it" {
  var session = session_for(one_minute + `, "breaks": {"count": 2, "length": "5m"}`)
  _ = session.prompt()
  session.request(:take_break)
  session.wait(2m)
  session.request(:take_break)
  expect session.breaks.left == 3m and session.breaks.taken == 1
  session.request(:resume)
  session.wait(10s)
  session.request(:take_break)
  session.wait(1m)
  session.answer("chien")
  expect session.sent() == "chien" and session.breaks.left == 0s
  expect session.accounts.thinking == 10s and session.accounts.breaks == 3m
}

// Waits as the relay would, and returns the notices up to the end of the session.
fn Session.run_out(edit self) -> List<Notice> {
  _ = @take_notices()
  while @ending is none { @wait(@quiet_time()) }
  @take_notices()
}

test "each warning comes once, on time, and only for the nearer of session and section" {
  var session = session_for(
    `"session_limit": "6m", "warnings": ["10s", "2m", "10s", "1h"], `
      + `"sections": [{"name": "A", "heading": "A", "limit": "5m"}]`
  )
  session.enter_section(0)
  _ = session.prompt()
  expect session.run_out()
    == [:warning(:section, 2m), :warning(:section, 10s), :ended(:out_of_time(:section))]
}

test "an idle warning doesn't hide the session's" {
  var session = session_for(`"session_limit": "80s", "idle_limit": "30s"`)
  _ = session.prompt()
  expect session.run_out()
    == [:warning(:idle, 10s), :warning(:session, 1m), :ended(:out_of_time(:idle))]
}

// The program is at its first prompt in A, which can be skipped twice. B can't be skipped.
fn in_first_section(limits: Str = one_minute) -> Session {
  var session = session_for(
    limits
      + `, "sections": [`
      + `{"name": "A", "heading": "A", "limit": "10s", "move_on": {"line": "PASS", "at_most": 2}},`
      + `{"name": "B", "heading": "B", "limit": "10s", "carry_cap": "4s"}]`
  )
  expect session.prompt_in(0) == ""
  _ = session.take_notices()
  session
}

fn Session.prompt_in(edit self, section: Size) -> Text {
  @note_visible_output()
  @enter_section(section)
  @note_settled_prompt()
  @enforce()
  @sent()
}

test "when a section's time is up, its line goes after a wait, and answers are refused" {
  var session = in_first_section()
  session.wait(10s)
  session.wait(3s - 1us)
  session.answer("late")
  expect session.take_notices() == [:time_up("A"), :too_late_for_section]
  expect session.sent() == "" and session.quiet_time() == 1us
  session.wait(1us)
  expect session.sent() == "PASS" and session.quiet_time() == forever
  session.wait(1h)
  expect session.sent() == "" and session.prompt_in(0) == "PASS" and session.prompt_in(1) == ""
  expect session.accounts.thinking == 10s and session.accounts.moves == 1h + 3s
  expect session.is_waiting_for_learner()
}

test "a limit that runs out along with the section's ends the session instead" {
  (limits, limit) = each(
    (`"session_limit": "10s"`, Limit.session),
    (`"session_limit": "10s", "idle_limit": "10s"`, Limit.session),
    (`"session_limit": "1m", "idle_limit": "10s"`, Limit.idle),
  )
  var session = in_first_section(limits)
  session.wait(10s)
  expect session.take_notices() == [:ended(:out_of_time(limit))] and session.sent() == "SAVE"
  expect not session.accounts.is_section_closed()
}

test "answers that are found along with a section's deadline go before its line" {
  var session = in_first_section()
  session.pass_time(11s)
  for line in ["un", "deux"] { session.answer(line) }
  session.enforce()
  expect session.sent() == "un"
  session.wait(3s)
  expect session.prompt_in(0) == "deux" and session.prompt_in(0) == "PASS"
}

test "a move can end during its wait, and a return to the section has none" {
  var session = in_first_section()
  session.pass_time(11s)
  session.answer("un")
  session.enforce()
  expect session.sent() == "un" and session.prompt_in(1) == "" and not session.is_moving()
  session.answer("back")
  expect session.sent() == "back" and session.prompt_in(0) == "PASS"
  expect session.take_notices().last() == :section_closed("A")
}

test "at_most counts over the whole session" {
  var session = in_first_section()
  session.wait(10s)
  session.wait(3s)
  expect session.sent() == "PASS" and session.prompt_in(1) == ""
  expect session.prompt_in(0) == "PASS" and session.prompt_in(0) == "SAVE"
  expect session.ending == :did_not_move_on
}

test "a break doesn't hold up a move, and its time stays the break's" {
  length = each(2s, 5m)
  var session =
    in_first_section(one_minute + ", \"breaks\": \{\"count\": 1, \"length\": \"{length}\"}")
  session.wait(10s)
  session.request(:take_break)
  expect session.quiet_time() == min(length, 3s)
  session.wait(3s)
  expect session.sent() == "PASS" and session.accounts.breaks == min(length, 3s)
  expect session.accounts.breaks + session.accounts.moves == 3s
}

test "the end of the session stops a move" {
  var session = in_first_section()
  session.wait(10s)
  session.wait(1s)
  session.request(:quit)
  expect session.sent() == "SAVE"
  session.wait(5s)
  expect session.prompt_in(0) == "" and session.accounts.moves == 1s
}

const one_break = one_minute + `, "breaks": {"count": 1, "length": "5m"}`

test "/next ends a break, and its charge is final" {
  var session = in_first_section(one_break)
  session.wait(1s)
  session.request(:take_break)
  session.request(:next)
  expect session.take_notices()[1..] == [:break_over, :section_closed("A")]
  expect session.prompt_in(0) == "PASS" and session.accounts.thinking == 1s
}

type Obstacle = busy_program | held_line | no_move_on | closed_section | ended_session | no_sections

test "a /next that's refused changes nothing" {
  var session = in_first_section(one_break)
  match each(Obstacle.all) {
    :busy_program => session.note_visible_output()
    :held_line => session.answer("un")
    :no_move_on => expect session.prompt_in(1) == ""
    :closed_section => session.wait(10s)
    :ended_session => session.end(:quit)
    :no_sections => {
      session = session_for(one_break)
      session.note_settled_prompt()
    }
  }

  session.request(:take_break)
  _ = session.take_notices()
  before = session
  session.request(:next)
  expect session.take_notices() == [:move_refused]
  expect session.accounts == before.accounts and session.breaks.left == before.breaks.left
  expect session.move_wait_left == before.move_wait_left
}

test "an idle warning that the section's limit hid comes when the move ends" {
  (idle_limit, has_typed, is_warned) =
    each((13s, false, true), (13s, true, false), (16s, false, false))
  var session =
    in_first_section(one_minute + ", \"warnings\": [\"5s\"], \"idle_limit\": \"{idle_limit}\"")
  while not session.is_moving() { session.wait(session.quiet_time()) }
  expect session.take_notices() == [:warning(:section, 5s), :time_up("A")]
  if has_typed { session.answer("late") }
  session.wait(3s)
  expect session.sent() == "PASS" and session.prompt_in(1) == ""
  warned = session.take_notices().filter(notice => notice is :warning(_, _))
  expect warned == if is_warned { [Notice.warning(:idle, 3s)] } else { [] }
}

test "after a forced line, a move waits once for the program to rest at a prompt" {
  var session = in_first_section()
  for line in ["un", "deux"] { session.answer(line) }
  expect session.sent() == "un"
  session.request(:send)
  session.wait(30s)
  expect session.sent() == "deux" and session.prompt_in(0) == ""
  session.wait(8s)
  session.request(:next)
  expect session.sent() == "" and session.quiet_time() == 22s
  session.wait(22s)
  expect session.sent() == "PASS" and session.prompt_in(0) == "PASS"
  expect session.accounts.thinking == 8s
}

// The learner has spent 2 of A's 10 seconds, and is at a prompt in B, which took over 6.
fn with_time_carried(limits: Str = one_minute) -> Session {
  move_on = `"move_on": {"line": "PASS", "at_most": 2}`
  var session = session_for(
    limits
      + `, "give_back": true, "sections": [`
      + `{"name": "A", "heading": "A", "limit": "10s", `
      + "{move_on}},"
      + `{"name": "B", "heading": "B", "limit": "10s", "carry_cap": "6s", `
      + "{move_on}}]"
  )
  expect session.prompt_in(0) == ""
  session.wait(2s)
  session.answer("next")
  expect session.sent() == "next" and session.prompt_in(1) == ""
  session
}

// Then they're back in A, with 2 seconds left.
fn back_in_first_section(limits: Str = one_minute) -> Session {
  var session = with_time_carried(limits)
  expect session.prompt_in(0) == ""
  _ = session.take_notices()
  session
}

test "a closed section gives time back, and stays closed" {
  var session = with_time_carried()
  session.wait(3s)
  session.request(:next)
  expect session.sent() == "PASS" and session.prompt_in(0) == ""
  session.wait(2s)
  expect session.take_notices().last() == :given_back("A", 6s, "B")
  expect session.accounts.sections[1].left() == 7s and session.prompt_in(1) == "PASS"
}

test "a section whose time was used up has none to give back" {
  var session = with_time_carried()
  for time in [16s, 3s] { session.wait(time) }
  expect session.sent() == "PASS" and session.prompt_in(0) == ""
  session.wait(2s)
  expect session.take_notices().last() == :time_up("A")
}

test "a closed section is given nothing back" {
  var session = back_in_first_section()
  session.pass_time(2s)
  session.request(:next)
  session.enforce()
  expect session.sent() == "PASS" and session.prompt_in(1) == "" and session.prompt_in(0) == "PASS"
  expect session.accounts.sections[0].carried_out == 6s
}

test "nothing is given back if the session or the idle allowance ends at the same moment" {
  (limits, limit) = each(
    (`"session_limit": "4s"`, Limit.session),
    (`"session_limit": "1m", "idle_limit": "3s"`, Limit.idle),
  )
  var session = with_time_carried(limits)
  if limit is :idle { session.wait(1s) }
  session.enter_section(0)
  expect session.run_out() == [:ended(:out_of_time(limit))]
  expect session.accounts.sections[1].carried_in == 6s
}

test "a false prompt is refunded in full, though time was given back during it" {
  var session = back_in_first_section()
  for time in [2s, 5s] { session.wait(time) }
  session.note_visible_output()
  expect session.accounts.thinking == 2s and session.accounts.idle == 0s
  expect session.accounts.sections.map(section => section.left()) == [8s, 10s]
}

test "a section's warning comes again after time is given back" {
  var session = back_in_first_section(one_minute + `, "warnings": ["1s"]`)
  while not session.is_moving() { session.wait(session.quiet_time()) }
  expect session.take_notices()
    == [:warning(:section, 1s), :given_back("A", 6s, "B"), :warning(:section, 1s), :time_up("A")]
}

test "a warning that the section's limit hid comes when time is given back" {
  (limits, limit) = each(
    (`"session_limit": "7s"`, Limit.session),
    (`"session_limit": "1m", "idle_limit": "5s"`, Limit.idle),
  )
  (threshold, left) = each((4s, 3s), (3s, 3s), (2s, 2s))
  var session = back_in_first_section(limits + ", \"warnings\": [\"{threshold}\"]")
  var expected: List<Notice> = [:given_back("A", 6s, "B"), :warning(limit, left)]

  // The idle limit doesn't hide the section's own warning.
  if limit is :idle and threshold == 4s { expected.push(:warning(:section, 4s)) }
  expected.push(:ended(:out_of_time(limit)))
  expect session.run_out() == expected
}
