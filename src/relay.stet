// The event loop. It waits for the learner, the program, the screen and the next deadline at once,
// tells the session what happened, and does what the session decides. Once the program has ended,
// it goes on until whatever that started is gone too.
import sockets { SignalQueue }
import streams { LineReader }
import system
import tasks
import unix { SignalKind }
import ./display { Display }
import ./plan { Plan }
import ./program { Fate, Program }
import ./prompts { settle_time }
import ./requests
import ./screen { Screen }
import ./session { Ending, Session }
import ./watcher { Watcher }
import ./wording

// During the session, the program is made to wait when the screen is this many bytes behind.
const max_unwritten_bytes = 256 << 10

// After it, the program has to be free to save. So what it prints is left out beyond this.
const max_kept_bytes = 4 << 20

// Input is left unread while this many lines are held. No deadline can pass meanwhile, since the
// clock doesn't run while a line is held.
const max_held_lines = 1000

// This is all that a pipe holds, and more than a terminal does.
const input_buffer_bytes = 64 << 10

pub data Outcome {
  session: Session,
  fate: Fate,
  // The first signal that asked the wrapper to stop.
  signal: SignalKind?,
}

type Relay {
  session: Session,
  program: Program,
  watcher: Watcher,
  screen: Screen = Screen.new(),
  typed: LineReader = LineReader.new(system.no_limit),
  saved_message: Text?,
  blank_answers: Bool,
  // Whether a typed line appears on the screen without the wrapper's help.
  has_echo: Bool,
  // The session has been told of all the time up to here.
  now: MonotonicTime,
  // When the output began to look like a prompt, if the session has yet to be told.
  prompt_since: MonotonicTime? = none,
  has_input: Bool = true,
  is_output_paused: Bool = false,
  is_skipping_output: Bool = false,
  is_stopping: Bool = false,
  // It's none while the program is running.
  fate: Fate? = none,
  // When the wait began for the helpers that the program left running. From then on, no prompt and
  // none of the session's deadlines count.
  helpers_since: MonotonicTime? = none,
  signal: SignalKind? = none,
}
  // The accounts grow by just the time between one reading of the clock and the next. A
  // Duration's sums are only exact below its ceiling, and `forever` is some 30 years.
  claim every method {
    spec total = @session.accounts.total()
    spec added = total - old @session.accounts.total()
    added >= 0s and (added == @now - old @now or total >= forever)
  }
  // The wait for helpers begins once the program has ended, and nothing moves its start.
  claim every method {
    @helpers_since == old @helpers_since
      or (old @helpers_since is none and @fate is not none and @helpers_since == @now)
  }

// Runs a whole session, and returns once the program and all that it started are gone.
pub fn run(terms: Plan, command: Command) -> Outcome {
  // Nothing gets around the claims on deadlines, or on stopping, blocking and feeding the program.
  claim never uses Program.stop except [Relay.follow_session, Relay.time_helpers]
  claim never uses Session.enforce except [Relay.follow_session]
  claim never uses Program.pause_output except [Relay.wait]
  claim never uses Program.send_line except [Relay.carry_out]
  claim never uses Session.next_line except [Relay.carry_out]

  // Ctrl-Z's signal is caught and ignored, since a suspended wrapper couldn't keep a deadline.
  sockets.receive_signals([:int, :term, :hup, :quit, :tstp], signals => {
    run_with_signals(terms, command, signals)
  })
}

fn run_with_signals(terms: Plan, command: Command, signals: SignalQueue) -> Outcome {
  var relay = Relay {
    session: Session.new(terms),
    program: Program.start(command),
    watcher: Watcher.new(terms.prompts, terms.sections.map(section => section.heading)),
    saved_message: terms.saved_message,
    blank_answers: terms.blank_answers,
    has_echo: Terminal.is_terminal(:input) and Terminal.is_terminal(:output),
    now: Clock.monotonic(),
  }

  relay.screen.show_text(wording.greeting(relay.session))
  while relay.fate is none or not relay.program.is_gone() { relay.run_round(signals) }

  // What the learner was in the middle of typing would otherwise be read by their shell.
  _ = read_unfinished_line()

  fate = relay.fate else panic("the program has ended")
  relay.screen.show_text(wording.statement(relay.session, fate))
  Display.add(relay.screen.take_output())
  Outcome { session: relay.session, fate, signal: relay.signal }
}

// A terminal only gives up an unfinished line in raw mode.
fn read_unfinished_line() -> Stdin.read? {
  if not Terminal.is_terminal(:input) { return none }
  :done(usual_mode) = Terminal.set_input_mode(:raw) else return none
  input = read_waiting_input()
  _ = Terminal.set_input_mode(usual_mode)
  input
}

// A race starts its last side first, so the input is looked at before the timer begins. Under a
// time limit, it wouldn't be looked at at all if the wrapper was held up just before the read.
fn read_waiting_input() -> Stdin.read {
  (_, input) = tasks.race(() => tasks.sleep(1ms), () => Stdin.read(input_buffer_bytes))
  input
}

fn Relay.run_round(edit self, signals: SignalQueue) {
  Display.add(@screen.take_output())
  (signal, input) = @wait(signals, @time_until_due())
  @read_clock()
  @handle_program()

  // Input that comes along with the prompt that ends a move was typed during the move.
  is_move_ending = @is_move_ending()
  if not is_move_ending { @take_prompt() }
  if input is some(outcome) { _ = @handle_input(outcome) }
  if is_move_ending { @finish_move() }

  if signal is some(kind) and kind is not :tstp { @interrupt(kind) }
  if Display.status().is_lost { @end_early(:screen_lost) }

  if @helpers_since is none { @follow_session() }
  if @fate is not none { @time_helpers() }
}

// Has the session act on its deadlines, and does what it decides.
fn Relay.follow_session(edit self) {
  claim before Program.stop(_) { last Session.may_stop_program returned true }

  // A deadline isn't acted on without a last look for answers that are waiting.
  claim before Session.enforce(state) {
    not state.is_out_of_time() or Relay.take_waiting_input called
  }

  if @session.is_out_of_time() { @take_waiting_input() }

  // Time that went on the last look mustn't come out of the wait with which a move begins, or out
  // of time that's given back.
  if @session.is_out_of_time() and @session.accounts.can_outlast_section() { @read_clock() }
  @session.enforce()
  @carry_out(was_echoed: false)

  if @session.is_waiting_for_learner() { @screen.restore_prompt() }
  if @session.may_stop_program() and @fate is none { @stop_processes() }
}

// What the program started may still be writing the learner's work.
fn Relay.time_helpers(edit self) {
  proved require @fate is not none

  // They're stopped only after a wait of `save_wait`.
  claim before Program.stop(_) {
    old @now - (old @helpers_since else old @now) >= old @session.save.wait
  }

  since = @helpers_since else @now
  @helpers_since = since
  if @now - since >= @session.save.wait { @stop_processes() }
}

fn Relay.stop_processes(edit self) {
  if @is_stopping { return }
  @is_stopping = true
  @program.stop()
}

fn Relay.wait(edit self, signals: SignalQueue, timeout: Duration) -> (SignalKind?, Stdin.read?) {
  // The program is never blocked while its time to save is running out.
  claim before Program.pause_output(_, is_paused) { not is_paused or old @session.ending is none }
  claim Program.pause_output called

  shown = Display.status()
  wants_input = @wants_input()
  @is_output_paused = @session.ending is none and shown.unwritten_bytes > max_unwritten_bytes
  @program.pause_output(@is_output_paused)

  edit child = @program
  (_, _, signal, input) = tasks.race(
    () => child.wait(),
    () => display.wait_for_change(shown),
    () => signals.next(wait: timeout),
    () => read_input_if(wants_input),
  )
  (signal, input)
}

// A side of the race that has nothing to wait for must not end the race.
fn read_input_if(is_wanted: Bool) -> Stdin.read? {
  if is_wanted { return Stdin.read(input_buffer_bytes) }
  _ = tasks.sleep(forever)
  none
}

fn Relay.wants_input(self) -> Bool { @has_input and @session.outbox.held.size < max_held_lines }

fn Relay.time_until_due(self) -> Duration { max(@quiet_time() - (Clock.monotonic() - @now), 0s) }

// Returns how long nothing will need doing, counted from the last reading of the clock.
fn Relay.quiet_time(self) -> Duration {
  match @helpers_since {
    none => min(@session.quiet_time(), @time_until_prompt() else forever)
    some(_) if @is_stopping => forever
    some(since) => since + @session.save.wait - @now
  }
}

// The learner can't be expected to answer a prompt that hasn't reached the screen.
fn Relay.time_until_prompt(self) -> Duration? {
  if @helpers_since is not none { return none }
  if @session.ending is none and Display.status().unwritten_bytes > 0 { return none }
  (try @prompt_since) + settle_time - @now
}

fn Relay.read_clock(edit self) {
  now = Clock.monotonic()
  @session.pass_time(now - @now)
  @now = now
}

fn Relay.handle_program(edit self) {
  // A program whose output isn't being read may be in the middle of printing.
  if @is_output_paused { @session.note_any_output() }

  while @program.next_event() is some(event) {
    match event {
      :printed(output) => @handle_output(output)
      :ended(status, last_output) => {
        if not last_output.is_empty() { @handle_output(last_output) }
        if @fate is none {
          @fate = if @is_stopping { Fate.stopped } else { Fate.ended(status) }
        }

        @session.end(:program_ended)
      }
    }
  }
}

fn Relay.handle_output(edit self, output: [u8]) {
  @show_output(output)
  @session.note_any_output()

  // If a heading were missed, a move would go on to skip that section's questions.
  may_be_behind = @session.lag.may_have_unread_line and @session.accounts.has_move_on()
  if @watcher.read(output, may_be_behind) {
    @session.note_visible_output()
    if @watcher.take_brief_prompt() { @session.note_brief_prompt() }
    for _ in 0..@watcher.take_message_count() { @session.note_saved_message() }
    @prompt_since = if @watcher.is_at_prompt() { @now } else { none }
  }
}

fn Relay.has_prompt_settled(self) -> Bool { @time_until_prompt() is some(time) and time <= 0s }

fn Relay.take_prompt(edit self) {
  if not @has_prompt_settled() { return }
  @prompt_since = none
  if @watcher.take_heading() is some(index) { @session.enter_section(index) }
  @session.note_settled_prompt()
}

fn Relay.is_move_ending(self) -> Bool {
  @session.is_moving()
    and @has_prompt_settled()
    and @watcher.last_heading is some(index)
    and not @session.accounts.sections[index].is_closed
}

// Nothing that was typed for a closed section may become an answer in the next one. The time that
// it takes to clear that away is the move's.
fn Relay.finish_move(edit self) {
  @take_waiting_input()
  if read_unfinished_line() is some(outcome) { _ = @handle_input(outcome) }
  @typed = LineReader.new(system.no_limit)
  @read_clock()
  @take_prompt()
}

fn Relay.show_output(edit self, output: [u8]) {
  has_room = Display.status().unwritten_bytes <= max_kept_bytes
  if has_room {
    @screen.show_output(output)
  } else if not @is_skipping_output {
    @screen.show_text(wording.output_skipped)
  }

  @is_skipping_output = not has_room
}

// Returns how many bytes were read.
fn Relay.handle_input(edit self, outcome: Stdin.read) -> Int {
  var bytes = List<u8>()
  match outcome {
    :ok(chunk) => bytes = copy chunk
    :canceled | :timed_out => return 0
    :closed | :failed(_) | :malformed => @has_input = false
  }

  count = bytes.size

  // A file's last line needs no line break. One that Ctrl-D or a failure cut off isn't an answer.
  ends_line = outcome is :closed and not Terminal.is_terminal(:input)
  while @typed.next_from_buffer(edit bytes, ends_line) catch _ { panic("lines have no limit") } {
    @handle_line(copy @typed.line())
  }

  if not @has_input {
    @session.end(if outcome is :closed { :input_ended } else { :input_lost })
  }

  count
}

fn Relay.handle_line(edit self, line: [u8]) {
  // Until the session ends, and outside a move, every line but a request is taken in unchanged.
  claim if old @session.ending is none
      and not old @session.is_moving()
      and requests.parse(line, old @blank_answers) is none {
    @session.outbox.accepted == old @session.outbox.accepted + [line]
  } else {
    @session.outbox.accepted == old @session.outbox.accepted
  }

  // Every line restarts the idle allowance.
  claim @session.accounts.idle == 0s

  if @has_echo { @screen.note_echo() }
  if requests.parse(line, @blank_answers) is some(request) {
    @session.request(request)
    return @carry_out(was_echoed: false)
  }

  is_at_prompt = @session.is_waiting_for_learner()
  @session.answer(line)
  @carry_out(was_echoed: @has_echo and is_at_prompt)

  is_first_held =
    @session.outbox.held.size == 1 and @session.ending is none and not @session.is_moving()
  if @has_echo and is_first_held and @prompt_since is none { @screen.show_text(wording.line_held) }
}

fn Relay.interrupt(edit self, signal: SignalKind) {
  if @signal is none { @signal = signal }
  @end_early(:interrupted)
}

fn Relay.end_early(edit self, reason: Ending) {
  proved require reason is not :out_of_time(_)

  if @session.ending is none { @take_waiting_input() }
  @session.end(reason)
}

// There's no telling when the lines that are waiting in the system's buffer arrived, as the wrapper
// may have been held up. So they all count as on time. The limit keeps a flood from putting off
// the end.
fn Relay.take_waiting_input(edit self) {
  var taken = 0
  while @has_input and taken < input_buffer_bytes {
    count = @handle_input(read_waiting_input())
    if count == 0 { return }
    taken += count
  }
}

// Shows the session's notices, and sends the lines that are due.
fn Relay.carry_out(edit self, was_echoed: Bool) {
  // The program is sent just the lines that the session gives out, each once and in order.
  claim before Program.send_line(_, line) {
    Program.send_line.calls.size + 1 == Session.next_line.calls.size
      and last Session.next_line returned some(outgoing)
      and line == match outgoing {
        :answer(answer) => answer[..]
        :skip(text) => text.bytes
        :save => (old @session.save.command).bytes
      }
  }

  claim if old @fate is none {
    last Session.next_line returned none
      and Program.send_line.calls.size + 1 == Session.next_line.calls.size
  }

  claim @session.accounts.idle == old @session.accounts.idle

  // Time that went on the last look for answers mustn't come out of the program's time to save.
  if @session.ending is not none { @read_clock() }

  for notice in @session.take_notices() { @show_notice(wording.notice(notice)) }
  if @fate is not none { return }

  while @session.next_line() is some(outgoing) {
    line = match outgoing {
      :answer(answer) => answer[..]
      :skip(text) => text.bytes
      :save => @session.save.command.bytes
    }

    @program.send_line(line)
    @screen.show_sent(line, was_echoed)
    @watcher.end_line()
    @prompt_since = none
    if outgoing is :save {
      @watcher.watch_for_brief_prompts()
      if @saved_message is some(message) { @watcher.watch_for_saved_message(message) }
    }
  }
}

// The learner may be halfway through an answer. If a notice pushed that out of sight, they would
// type it again, though the terminal still has the first half.
fn Relay.show_notice(edit self, text: Str) {
  if @has_echo and @session.is_waiting_for_learner() and can_insert_row(text) {
    @screen.insert_above(text)
  } else {
    @screen.show_text(text)
  }
}

fn can_insert_row(text: Str) -> Bool {
  can_move_cursor = Env.get("TERM") is some(name) and name != "dumb"
  can_move_cursor and Terminal.size(:output) is :ok(columns, _) and text.size < columns
}
