// The rules of a session: whose time is passing, when a line may go to the program, and how it all
// ends. It uses no ports. The relay tells it what happened, and carries out what it decides.
//
// The accounts, the breaks, the held answers, the save and the program's lag each have a module.
// This one passes each event on to them, and its claims say what they come to together.
import ./accounts { Accounts, Limit, Total }
import ./breaks { BreakAllowance }
import ./lag { Lag, Occasion }
import ./outbox { Outbox }
import ./plan { Allowance, Plan }
import ./prompts { Activity, Step, prompts_owed }
import ./requests { Request }
import ./saving { Save, Stage }
import ./sections { Section }
import ./warnings

// When a section's time is up, the learner has this long to stop typing before the program moves
// on.
const move_wait = 3s

pub type Ending =
  | out_of_time(Limit)
  | quit
  | interrupted
  | input_ended
  | input_lost
  | screen_lost
  | program_ended
  | did_not_move_on

// A line for the program. A `skip` is a closed section's `move_on` line.
pub type Outgoing = answer(List<u8>) | skip(Text) | save

// Something to tell the learner.
pub type Notice =
  | section_entered(Section, left_in_session: Duration)
  | given_back(name: Text, time: Duration, receiver: Text)
  | time_up(name: Text)
  | section_closed(name: Text)
  | move_refused
  | warning(Limit, left: Duration)
  | time_left(Accounts)
  | break_began(length: Duration, more_allowed: Int)
  | break_refused
  | break_over
  | no_break_to_end
  | nothing_held
  | blank_line
  | send_put_off(left: Duration)
  | too_late
  | too_late_for_section
  | ended(Ending)

pub type Session {
  pub readonly accounts: Accounts,
  pub readonly breaks: BreakAllowance,
  pub readonly outbox: Outbox = Outbox.new(),
  pub readonly save: Save,
  pub readonly lag: Lag = Lag.new(),
  pub readonly program: Activity = :busy,
  // How long the program has gone without printing or being sent anything.
  pub readonly silence: Total = 0s,
  pub readonly exchange: ProofOnly<List<Step>> = proof_only([]),
  // The learner has typed /send, and the first held line has yet to go.
  pub readonly is_send_pending: Bool = false,
  // What's left of the wait with which a move begins.
  pub readonly move_wait_left: Allowance = 0s,
  pub readonly ending: Ending? = none,
  warning_times: List<Duration>,
  notices: List<Notice> = [],
}
  // ## The session as a whole
  claim (@ending is none) == @outbox.is_open
  // The plan's terms never change.
  claim every method {
    @breaks.allowed == old @breaks.allowed
      and @breaks.length == old @breaks.length
      and @save.wait == old @save.wait
      and @save.command == old @save.command
  }
  // No other step ends a session.
  claim every method except [enforce, end, request] { @ending == old @ending }
  // A session that has ended stays ended, for the same reason.
  claim every method { old @ending is none or @ending == old @ending }

  // ## The accounts
  // Nothing is refunded but the time since a prompt that is still open.
  claim if @program is not :at_open_prompt or @ending is not none { @accounts.turn == 0s }
  // Only the passing of time is charged, and no time ever leaves the accounts.
  claim every method except [pass_time] {
    @accounts.thinking <= old @accounts.thinking and @accounts.total() == old @accounts.total()
  }
  // Apart from the carry into a new section, nothing but time takes from an allowance that applies.
  // Closing a section leaves it what it had, to be carried.
  claim every method except [pass_time, enter_section] {
    @accounts.current == old @accounts.current
      and every limit: Limit { has_no_less(@accounts, old @accounts, limit) }
  }
  // Refunding and giving back are the only other steps that touch the charge or the sections'
  // times.
  claim every method except [pass_time, enter_section, note_visible_output, enforce, give_back] {
    is_same_statement(@accounts, old @accounts)
  }
  // Time only moves between sections at a deadline, or as one is entered.
  claim every method except [enter_section, enforce, give_back] {
    has_same_carries(@accounts, old @accounts)
  }

  // ## Prompts and answers
  // Only time makes the program seem to be waiting at a prompt that the plan doesn't list.
  claim every method except [pass_time] { @silence <= old @silence }
  // A /send is for a line that's already held, and opens no prompt.
  claim if @is_send_pending { not @outbox.held.is_empty() }
  claim every method except [request] { old @is_send_pending or not @is_send_pending }
  claim every method except [note_settled_prompt] {
    old @program is :at_open_prompt or @program is not :at_open_prompt
  }
  claim every method except [note_settled_prompt] { old @program is not :busy or @program is :busy }
  // An answer that was taken in is never forgotten.
  claim every method except [answer] { @outbox.accepted == old @outbox.accepted }

  // ## Breaks
  claim if @ending is not none { @breaks.left == 0s }
  // A break only gets longer by counting as another one.
  claim every method {
    @breaks.taken >= old @breaks.taken + if @breaks.left > old @breaks.left { 1 } else { 0 }
  }
  // Only time and the learner's own lines shorten a break, until the session ends.
  claim every method except [pass_time, answer, request, end_break] {
    @ending is not none or @breaks.left >= old @breaks.left
  }

  // ## Moves
  // Only a deadline or a request closes a section, and only giving out a line counts as a skip.
  claim every method except [enforce, request] { closes_only(@accounts, old @accounts, none) }
  claim every method except [next_line] { skips_only(@accounts, old @accounts, none) }
  claim if @move_wait_left > 0s { @accounts.is_section_closed() }
  // Nothing is charged in a closed section, so nothing is refunded there.
  claim if @accounts.is_section_closed() { @accounts.turn == 0s }
  // As a move begins, and all through it, only the learner's own lines touch the idle allowance.
  claim every method except [answer, request, pass_time, note_visible_output] {
    @accounts.idle == old @accounts.idle
  }
  claim every method except [answer, request] {
    not old @is_moving() or @accounts.idle == old @accounts.idle
  }
  // Only time, or the program's leaving the section, shortens a move's wait.
  claim every method except [pass_time, enter_section] {
    not old @is_moving() or @move_wait_left == old @move_wait_left
  }

  // ## Saving, and a program that may be behind
  // The save command goes only once the session has ended, and after every answer.
  claim if @save.stage is not :not_sent {
    @ending is not none and @outbox.delivered == @outbox.accepted
  }
  claim every method except [next_line] { @save.times_sent == old @save.times_sent }
  // The counts never miss a prompt that's owed.
  claim prompts_owed(@exchange)
    <= @lag.overdue_lines + @lag.forced_lines + if @program is :at_open_prompt { 0 } else { 1 }
  claim if @save.stage is :sent | :in_doubt and @program is :at_open_prompt {
    @lag.overdue_lines + @lag.forced_lines == 0
  }
  // The save is never cut short: the program has caught up, or is overdue. Its saved message is no
  // excuse, since it may have printed that for an earlier line.
  claim if @save.stage is :prompted | :no_reply {
    prompts_owed(@exchange) == 0 or @save.waited >= @save.wait
  }
  claim every method except [note_settled_prompt, next_line] { @exchange == old @exchange }
  claim every method except [note_saved_message] { @save.confirmation == old @save.confirmation }
  claim every method except [next_line] { @save.own_saves == old @save.own_saves }
  // Only time brings the program nearer to being overdue, and only once the session has ended.
  claim every method except [pass_time] { @save.waited <= old @save.waited }
  claim if @ending is none { @save.waited == 0s }
  // The time to catch up is set by a save command, and then only runs down.
  claim every method except [pass_time, next_line] { @lag.catch_up_left == old @lag.catch_up_left }
  // Only time shows that the program has caught up.
  claim every method except [pass_time] {
    @lag.may_have_unread_line or not old @lag.may_have_unread_line
  }

spec fn has_no_less(now: Accounts, before: Accounts, limit: Limit) -> Bool {
  if unused(before, limit) is some(had) { unused(now, limit) is some(left) and left >= had }
}

spec fn unused(times: Accounts, limit: Limit) -> Duration? {
  if limit is :section { times.sections[try times.current].left() } else { times.left_of(limit) }
}

// Whether the section at this position, if any, is now closed, and the others are as they were.
spec fn closes_only(now: Accounts, before: Accounts, index: Size?) -> Bool {
  now.sections.size == before.sections.size and every i, section in now.sections {
    section.is_closed == (before.sections[i].is_closed or index == i)
  }
}

// Whether the section at this position, if any, has one more skip, and the others have no more.
spec fn skips_only(now: Accounts, before: Accounts, index: Size?) -> Bool {
  now.sections.size == before.sections.size and every i, section in now.sections {
    section.skipped == before.sections[i].skipped + if index == i { 1 } else { 0 }
  }
}

spec fn has_same_carries(now: Accounts, before: Accounts) -> Bool {
  now.sections.size == before.sections.size and every i, section in now.sections {
    section.carried_in == before.sections[i].carried_in
      and section.carried_from == before.sections[i].carried_from
      and section.carried_out == before.sections[i].carried_out
  }
}

// Whether all the times are the same, except for how much belongs to the current turn.
spec fn is_same_statement(now: Accounts, before: Accounts) -> Bool {
  now.thinking == before.thinking
    and now.delays == before.delays
    and now.breaks == before.breaks
    and now.moves == before.moves
    and now.sections.size == before.sections.size
    and every i, section in now.sections { section.has_times_of(before.sections[i]) }
}

pub fn Session.new(terms: Plan) -> Session {
  claim identical(result.accounts, Accounts.new(terms))
  claim result.ending is none and result.program is :busy and result.breaks.taken == 0
  claim result.save.wait == terms.save_wait.length and result.exchange.is_empty()
  claim result.save.command == terms.save_command and result.save.own_saves == 0
  claim result.silence == 0s and not result.is_send_pending
  claim result.save.confirmation
    == if terms.saved_message is none { :not_expected } else { :missing }
  claim if terms.breaks is some(approved) {
    result.breaks.allowed == approved.count and result.breaks.length == approved.length.length
  } else {
    result.breaks.allowed == 0
  }

  Session {
    accounts: Accounts.new(terms),
    save: Save.new(terms),
    warning_times: terms.warnings.map(span => span.length),
    breaks: BreakAllowance.new(terms),
  }
}

fn Session.has_open_prompt(self) -> Bool { @program is :at_open_prompt }

// A move lasts for as long as the session goes on in a closed section.
pub fn Session.is_moving(self) -> Bool { @ending is none and @accounts.is_section_closed() }

fn Session.needs_line(self) -> Bool {
  @has_open_prompt() and @outbox.held.is_empty() and @ending is none
}

pub fn Session.is_waiting_for_learner(self) -> Bool {
  @needs_line() and not @breaks.is_running() and not @is_moving()
}

// A program that's behind would read the line at a later prompt, which may be in an open section.
fn Session.time_until_skip(self) -> Duration {
  if @lag.may_have_unread_line {
    max(@move_wait_left, @save.wait - @silence)
  } else {
    @move_wait_left
  }
}

fn Session.is_skip_due(self) -> Bool { @needs_line() and @is_moving() and @time_until_skip() == 0s }

fn Session.can_skip(self) -> Bool { @accounts.section() is some(section) and section.can_skip() }

pub fn Session.pass_time(edit self, time: Total) {
  claim @accounts.total() == old @accounts.total() + time

  // The learner loses nothing unless the program is prompting for an answer that it hasn't got,
  // outside a break or a move.
  claim if not old @has_open_prompt()
      or old @outbox.held.size > 0
      or time <= old @breaks.left
      or old @is_moving()
      or old @ending is not none {
    @accounts.thinking == old @accounts.thinking
      and identical(@accounts.sections, old @accounts.sections)
      and every limit: Limit { @accounts.left_of(limit) == (old @accounts).left_of(limit) }
  }

  // Otherwise they're charged for what a break doesn't cover, up to the deadline.
  claim @breaks.left == old @breaks.left - min(time, old @breaks.left)
  claim @accounts.breaks == old @accounts.breaks + min(time, old @breaks.left)
  claim if old @has_open_prompt()
      and old @outbox.held.size == 0
      and @ending is none
      and not old @is_moving()
      and time > old @breaks.left {
    @accounts.thinking
      == old @accounts.thinking + min(time - old @breaks.left, old @accounts.time_left())
  }

  // Each allowance that applies goes down by the charge, and by nothing more.
  claim @accounts.current == old @accounts.current
  claim every limit: Limit {
    if (old @accounts).left_of(limit) is some(left) {
      @accounts.left_of(limit) == left - (@accounts.thinking - old @accounts.thinking)
    }
  }

  // A move's account gets all of its time that a break doesn't, and its wait runs either way.
  claim @accounts.moves
    == old @accounts.moves + if old @is_moving() { time - min(time, old @breaks.left) } else { 0s }
  claim @move_wait_left == old @move_wait_left - min(time, old @move_wait_left)

  claim @save.waited == old @save.waited + if @ending is none { 0s } else { time }
  claim @silence == old @silence + time
  claim @lag.catch_up_left == max(old @lag.catch_up_left - time, 0s)
  claim @lag.may_have_unread_line
    == (old @lag.may_have_unread_line and not (@has_open_prompt() and @silence >= @save.wait))

  // Time alone doesn't end a session, so the relay can look for answers before it calls `enforce`.
  claim @ending == old @ending

  on_break = @breaks.pass_time(time)
  @accounts.add_break(on_break)
  if on_break > 0s and not @breaks.is_running() { @notices.push(:break_over) }

  if @is_waiting_for_learner() {
    @accounts.charge_thinking(time - on_break)
    for (limit, left) in warnings.due(@warning_times, @accounts, time - on_break) {
      @notices.push(:warning(limit, left))
    }
  } else if @is_moving() {
    @accounts.add_move(time - on_break)
  } else {
    @accounts.add_delay(time - on_break)
  }

  @move_wait_left -= min(time, @move_wait_left)
  if @ending is not none { @save.pass_time(time) }
  @silence += time
  @lag.pass_time(time)
  if @has_open_prompt() and @silence >= @save.wait { @lag.note_long_rest() }
}

// Returns how long nothing will need doing, if the learner and the program stay silent.
pub fn Session.quiet_time(self) -> Duration {
  // The relay never sleeps past the deadline.
  claim if @is_waiting_for_learner() { result <= @accounts.time_left() }
  claim if @is_moving() and @needs_line() { result <= @time_until_skip() }

  time = @time_until_next_step()
  if @breaks.is_running() { min(time, @breaks.left) } else { time }
}

fn Session.time_until_next_step(self) -> Duration {
  if @may_stop_program() { return forever }
  if @is_moving() and @needs_line() { return @time_until_skip() }
  if @is_send_pending { return @time_until_forced() }
  if @ending is not none { return @save.wait - @save.waited }
  if not @is_waiting_for_learner() { return forever }
  warnings.time_until_next(@warning_times, @accounts)
}

// Once the session has ended, an overdue program gets its lines even if it has been printing.
fn Session.time_until_forced(self) -> Duration { @save.wait - max(@silence, @save.waited) }

pub fn Session.is_out_of_time(self) -> Bool { @ending is none and @accounts.time_left() == 0s }

// Whether this allowance is used up, and isn't that of a section with `move_on` or time to come
// back.
spec fn ends_session(times: Accounts, limit: Limit) -> Bool {
  times.left_of(limit) == 0s
    and (limit is not :section
      or (times.section()?.move_on is none
        and not (times.current is some(index) and times.is_owed_time(index))))
}

spec fn Session.has_caught_up(self) -> Bool {
  not @lag.may_have_unread_line or @silence >= @save.wait
}

// Whether a closed section's line is due again when it has gone `at_most` times.
spec fn Session.is_stuck(self) -> Bool {
  @has_open_prompt()
    and @outbox.held.is_empty()
    and @move_wait_left == 0s
    and @has_caught_up()
    and @accounts.section() is some(section)
    and section.skipped == section.move_on?.at_most
}

// Whether the time to save has run out without the saved message, for the first time, while the
// program rests at a prompt.
spec fn Session.is_second_save_due(self) -> Bool {
  @save.stage is :sent
    and @save.times_sent == 1
    and @save.waited >= @save.wait
    and @save.confirmation is :missing
    and @program is not :busy
}

// Acts on the deadlines that have passed.
pub fn Session.enforce(edit self) {
  // Nobody carries on without time, or is cut off while they have it unless the program is stuck.
  claim if old @ending is none {
    (@ending is not none)
      == (old @is_stuck() or any limit: Limit { ends_session(old @accounts, limit) })
  }

  // The reason is true.
  claim if old @ending is none and @ending is some(reason) {
    if reason is :out_of_time(limit) {
      ends_session(old @accounts, limit)
    } else {
      reason is :did_not_move_on and old @is_stuck()
    }
  }

  // Time is given back just when the current section is owed it. No other deadline changes a time.
  claim if old @ending is none
      and @accounts.current is some(index)
      and (old @accounts).is_owed_time(index) {
    @accounts.has_given_back(old @accounts, index)
      and @ending is none
      and @accounts.time_left() > 0s
  } else {
    is_same_statement(@accounts, old @accounts)
  }

  // Either way, it costs the learner nothing and gains them nothing overall.
  claim @accounts.thinking == old @accounts.thinking
    and @accounts.left_of(:session) == (old @accounts).left_of(:session)
    and @accounts.left_of(:idle) == (old @accounts).left_of(:idle)

  // A section is closed just when its time is used up, none comes back, and the session goes on.
  claim if @ending is none
      and (old @accounts).left_of(:section) == 0s
      and @accounts.current is some(index)
      and not (old @accounts).is_owed_time(index) {
    closes_only(@accounts, old @accounts, @accounts.current) and @move_wait_left == 3s
  } else {
    closes_only(@accounts, old @accounts, none)
  }

  // The program has all of `save_wait` for each save command, and no more.
  claim @save.stage == match old @save.stage {
    :sent if old @save.waited >= @save.wait and not old @is_second_save_due() => Stage.no_reply
    :in_doubt if old @save.waited >= @save.wait => Stage.prompted
    else => old @save.stage
  }

  if @is_out_of_time() {
    limit = @accounts.nearest_limit().0
    if @accounts.is_give_back_due() {
      @give_back()
    } else if limit is :section and @accounts.can_close_section() {
      @accounts.close_section()
      @move_wait_left = move_wait
      @notices.push(:time_up(@section_name()))
    } else {
      @end(:out_of_time(limit))
    }
  }

  if @is_skip_due() and not @can_skip() { @end(:did_not_move_on) }
  @save.enforce(@program)
}

// The turn goes on, so all of it is still refunded if its prompt was a false one.
fn Session.give_back(edit self) {
  claim @accounts.current is some(index) and @accounts.has_given_back(old @accounts, index)
  claim identical(self, Session { ..old self, accounts: @accounts, notices: @notices })
  claim not @is_moving()

  for (receiver, time) in @accounts.give_back() {
    @notices.push(:given_back(@section_name(), time, receiver))
  }

  // Another limit may now come first, and the section's hid its warnings.
  @give_missed_warning(:idle, used: @accounts.idle)
  @give_missed_warning(:session, used: @accounts.thinking)
}

fn Session.give_missed_warning(edit self, limit: Limit, used: Duration) {
  if warnings.missed(@warning_times, @accounts, limit, used) is some(left) {
    @notices.push(:warning(limit, left))
  }
}

fn Session.section_name(self) -> Text {
  @accounts.section()?.name else panic("no section has begun")
}

// Only the first reason counts.
pub fn Session.end(edit self, reason: Ending) {
  proved require if reason is :out_of_time(limit) { @accounts.left_of(limit) == 0s }
  claim @ending == (old @ending else reason)

  if @ending is not none { return }
  @ending = reason
  @breaks.end()
  @is_send_pending = false
  @outbox.close()
  @accounts.end_turn()
  @notices.push(:ended(reason))
}

// Any output shows that the program is busy, even if a reader would see none of it.
pub fn Session.note_any_output(edit self) {
  claim @silence == 0s

  @silence = 0s
}

// The program has no clock, so it prints nothing while it waits. If it prints after what looked
// like a prompt, it was still working.
pub fn Session.note_visible_output(edit self) {
  claim @program is :busy
  claim @accounts.thinking == old @accounts.thinking - old @accounts.turn

  // The section gets back all that the session does.
  claim if (old @accounts).left_of(:section) is some(left) {
    @accounts.left_of(:section) == left + old @accounts.turn
  }

  // What's refunded no longer counts as idle. A line may already have restarted that allowance.
  claim if (old @accounts).left_of(:idle) is some(left) and @accounts.idle_limit is some(limit) {
    @accounts.left_of(:idle) == min(left + old @accounts.turn, limit)
  }

  @accounts.refund_turn()
  @program = :busy
}

// A heading that's printed again for the current section changes nothing.
pub fn Session.enter_section(edit self, index: Size) {
  require index < @accounts.sections.size
  claim if old @ending is none and old @accounts.current != index {
    @accounts.current == index and @accounts.thinking == old @accounts.thinking
  } else {
    identical(self, old self)
  }

  claim has_no_less(@accounts, old @accounts, :session)
  claim has_no_less(@accounts, old @accounts, :idle)

  // A section that's owed time gets it at once. Otherwise nothing is given back, and the only time
  // that a section loses is what the new one gains.
  claim if old @ending is none
      and old @accounts.current != index
      and (old @accounts).is_owed_time(index) {
    @accounts.has_given_back(old @accounts, index)
  } else {
    every i, section in @accounts.sections {
      spec before = old @accounts.sections
      spec gained = @accounts.sections[index].left() - before[index].left()
      spec lost = before[i].left() - section.left()
      (lost <= 0s or (old @accounts.current == i and lost == gained))
        and (not before[i].has_begun or section.carried_in == before[i].carried_in)
    }
  }

  if @ending is not none or @accounts.current == index { return }
  @accounts.enter_section(index)
  @move_wait_left = 0s
  if @is_moving() { return @notices.push(:section_closed(@section_name())) }
  if @accounts.is_give_back_due() { return @give_back() }
  left_in_session = @accounts.session_limit - @accounts.thinking
  @notices.push(:section_entered(@accounts.sections[index], left_in_session))

  // Idle time outlasts a move, and the closed section's limit hid its warnings.
  @give_missed_warning(:idle, used: @accounts.idle)
}

pub fn Session.note_settled_prompt(edit self) {
  claim @exchange == old @exchange + [Step.prompt] and @program is not :busy
  claim if old @save.stage is :not_sent { @has_open_prompt() }

  // A prompt counts as the one after the save once every overdue or forced line has had its own.
  // Until then, each gives the program the whole of `save_wait` again.
  claim if old @save.stage is :sent | :in_doubt {
    if old @lag.overdue_lines > 0 {
      @lag.overdue_lines == old @lag.overdue_lines - 1
        and @save.waited == 0s
        and (@save.stage == old @save.stage
          or (@save.stage is :in_doubt and @lag.brief_prompts_owed == 0))
    } else if old @lag.forced_lines > 0 {
      @lag.forced_lines == old @lag.forced_lines - 1
        and @save.stage is not :prompted
        and @save.waited == 0s
    } else {
      (@save.stage is :prompted) == (@save.confirmation is not :missing)
    }
  }

  @exchange = proof_only(@exchange + [Step.prompt])
  @program = if @save.spend_prompt(edit @lag) { :at_spent_prompt } else { :at_open_prompt }
}

pub fn Session.note_brief_prompt(edit self) {
  claim @save.stage == old @save.stage
  claim @save.waited == if (old @save).is_catching_up(old @lag) { 0s } else { old @save.waited }

  @save.note_brief_prompt(edit @lag)
}

pub fn Session.note_saved_message(edit self) {
  // The message means nothing until the save command has gone out, or if it's for an earlier save.
  claim @save.confirmation
    == if @save.stage is :not_sent or old @save.outdated_messages > 0 {
      old @save.confirmation
    } else {
      :seen
    }

  // Each one uses up an earlier save.
  claim if @save.stage is not :not_sent and old @save.outdated_messages > 0 {
    @save.outdated_messages == old @save.outdated_messages - 1
  }

  @save.note_saved_message()
}

pub fn Session.answer(edit self, line: [u8]) {
  // Every answer is taken until the session ends, except during a move, and none afterward.
  claim @outbox.accepted
    == if old @ending is none and not old @is_moving() {
      old @outbox.accepted + [line]
    } else {
      old @outbox.accepted
    }

  // It restarts the idle allowance, even if it's refused.
  claim @accounts.idle == 0s and @accounts.left_of(:idle) == @accounts.idle_limit

  @accounts.reset_idle()
  if @is_moving() { return @notices.push(:too_late_for_section) }
  if not @outbox.accept(line) { return @notices.push(:too_late) }
  @accounts.end_turn()
  @end_break()
}

pub fn Session.request(edit self, request: Request) {
  // A request isn't an answer, and doesn't change the charge.
  claim @outbox.accepted == old @outbox.accepted and @accounts.thinking == old @accounts.thinking

  // It's a sign of life, and leaves an open prompt open.
  claim @accounts.idle == 0s and @program == old @program

  // Only /quit ends the session, and only that, /resume or a /next that works cuts a break short.
  claim request is :quit | :resume | :next or @breaks.left >= old @breaks.left
  claim @ending == if request is :quit and old @ending is none { :quit } else { old @ending }

  // /next works just at an open prompt, with no line held, in an open section that has `move_on`.
  claim if request is :next
      and old @has_open_prompt()
      and old @outbox.held.size == 0
      and old @ending is none
      and (old @accounts).section() is some(section)
      and section.move_on is not none
      and not section.is_closed {
    closes_only(@accounts, old @accounts, @accounts.current)
      and @breaks.left == 0s
      and @move_wait_left == 0s
  } else {
    closes_only(@accounts, old @accounts, none)
      and (request is not :next or @breaks.left == old @breaks.left)
  }

  // Only /send asks for a held line to be forced.
  claim if request is :send {
    @is_send_pending == not @outbox.held.is_empty()
  } else {
    old @is_send_pending or not @is_send_pending
  }

  // An approved break can always be had, in full.
  claim if request is :take_break
      and old @ending is none
      and old @breaks.left == 0s
      and old @breaks.taken < @breaks.allowed {
    @breaks.left == @breaks.length and @breaks.taken == old @breaks.taken + 1
  }

  @accounts.reset_idle()
  match request {
    :time => @notices.push(:time_left(@accounts))
    :take_break => @begin_break()
    :resume if @breaks.is_running() => @end_break()
    :resume => @notices.push(:no_break_to_end)
    // The learner may be able to see a prompt that the plan doesn't list.
    :send if not @outbox.held.is_empty() => {
      @is_send_pending = true
      left = @time_until_forced()
      if not @has_open_prompt() and left > 0s { @notices.push(:send_put_off(left)) }
    }
    :send => @notices.push(:nothing_held)
    :next if @needs_line() and @accounts.can_close_section() => {
      @accounts.close_section()
      @end_break()
      @notices.push(:section_closed(@section_name()))
    }
    :next => @notices.push(:move_refused)
    :quit => @end(:quit)
    :blank => @notices.push(:blank_line)
  }
}

// Asking during a break only repeats what's left of it.
fn Session.begin_break(edit self) {
  if @ending is not none or not @breaks.begin() { return @notices.push(:break_refused) }
  @notices.push(:break_began(@breaks.left, @breaks.allowed - @breaks.taken))
}

fn Session.end_break(edit self) {
  if @breaks.is_running() { @notices.push(:break_over) }
  @breaks.end()
}

// Returns the line that the program should be sent now, if any. A line is held until a prompt asks
// for it. Otherwise the program would go straight past that prompt, and its work on the line would
// look like the learner's thinking.
pub fn Session.next_line(edit self) -> Outgoing? {
  claim if result is some(:answer(line)) {
    @outbox.delivered == old @outbox.delivered + [line]
  } else {
    @outbox.delivered == old @outbox.delivered
  }

  claim if result is some(:save) {
    @outbox.delivered == @outbox.accepted and @save.stage is :sent
  }

  claim @save.times_sent == old @save.times_sent + if result is some(:save) { 1 } else { 0 }

  // No saved message is discounted unless the learner has typed the save command themselves.
  claim @save.own_saves == old @save.own_saves
    or (result is some(:answer(line)) and line == @save.command.bytes)

  // Nothing follows the save command but a second one, which goes just when it's due.
  claim if old @save.stage is not :not_sent {
    if old @is_second_save_due() { result is some(:save) } else { result is none }
  }

  // A section's line goes only at a prompt in that section, once it's closed and the wait is over,
  // and after every answer that was taken in. It's counted for that section.
  claim if result is some(:skip(line)) {
    old @has_open_prompt()
      and @ending is none
      and old @move_wait_left == 0s
      and old @has_caught_up()
      and @outbox.delivered == @outbox.accepted
      and (old @accounts).section() is some(section)
      and section.is_closed
      and line == section.move_on?.line
      and skips_only(@accounts, old @accounts, @accounts.current)
  } else {
    skips_only(@accounts, old @accounts, none)
  }

  // Nothing else holds up a move, not even a break.
  claim if old @is_moving()
      and old @has_open_prompt()
      and old @move_wait_left == 0s
      and old @has_caught_up() {
    result is not none or old @is_stuck()
  }

  claim if result is not none { @program is :busy }
  claim @exchange == if result is none { old @exchange } else { old @exchange + [Step.line] }

  // A line only goes without a prompt when the program is overdue, or after /send when it has been
  // silent for all of `save_wait`. Either way, it's counted.
  claim if result is none or old @has_open_prompt() {
    @lag.overdue_lines == old @lag.overdue_lines and @lag.forced_lines == old @lag.forced_lines
  } else if old @save.waited >= @save.wait and @ending is not none {
    @lag.overdue_lines == old @lag.overdue_lines + 1 and @lag.forced_lines == old @lag.forced_lines
  } else {
    old @is_send_pending
      and old @silence >= @save.wait
      and @lag.overdue_lines == old @lag.overdue_lines
      and @lag.forced_lines == old @lag.forced_lines + 1
  }

  claim @lag.may_have_unread_line
    == (old @lag.may_have_unread_line or @lag.forced_lines > old @lag.forced_lines)

  // Any line spends the /send, and the program has all of `save_wait` before another is forced.
  claim if result is not none { not @is_send_pending and @silence == 0s }
  claim if old @is_send_pending and old @silence >= @save.wait { result is some(:answer(_)) }

  // The wait for the save starts when its command goes out.
  claim if result is some(:save) { @save.waited == 0s }
  claim @lag.catch_up_left
    == if result is some(:save) {
      @save.wait * (@lag.overdue_lines + @lag.forced_lines)
    } else {
      old @lag.catch_up_left
    }

  // A prompt gets whatever is due, and a program that doesn't prompt can't put off the save.
  claim if old @has_open_prompt() and old @outbox.held.size > 0 { result is some(:answer(_)) }
  claim if @ending is not none
      and old @save.stage is :not_sent
      and (old @has_open_prompt() or old @save.waited >= @save.wait) {
    result is not none
  }

  occasion = try @occasion_for_line()
  line = if @is_skip_due() and @can_skip() {
    Outgoing.skip(@accounts.skip())
  } else if take @outbox.next() is some(answer) {
    Outgoing.answer(answer)
  } else if @ending is not none and @save.is_command_due(@program) {
    Outgoing.save
  } else {
    return none
  }

  @exchange = proof_only(@exchange + [Step.line])
  @lag.note_line(occasion)

  // An overdue program stays so until the save command, so all of its lines go at once.
  if line is :save {
    @save.note_command(edit @lag)
  } else if occasion is not :overdue {
    @save.restart_wait()
  } else if line is :answer(answer) {
    @save.note_backlog_answer(answer)
  }

  @program = :busy
  @is_send_pending = false
  @silence = 0s
  @accounts.end_turn()
  line
}

fn Session.occasion_for_line(self) -> Occasion? {
  if @has_open_prompt() { return :prompted }
  if @ending is not none and @save.is_program_overdue() { return :overdue }
  if @is_send_pending and @silence >= @save.wait { :forced } else { none }
}

pub fn Session.may_stop_program(self) -> Bool {
  // The program isn't stopped before it has been sent the save command.
  claim if result { @save.times_sent > 0 }
  claim if result { prompts_owed(@exchange) == 0 or @save.waited >= @save.wait }

  // Any prompt may be a false one, so only the program's own word cuts its time to save short.
  claim if result { @save.confirmation is :seen or @save.waited >= @save.wait }

  @save.is_over()
}

pub fn Session.take_notices(edit self) -> List<Notice> { replace(edit @notices, []) }
