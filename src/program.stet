// Runs the exercise program on a pseudo-terminal of its own. On a pipe, most programs would keep
// their prompts in a buffer.
import children { Children }
import exec
import system

// How long the program has between SIGTERM and SIGKILL.
const grace = 2s

// `Children` keeps each child under a key, and there's just one here.
const key = 0

pub type Program { running: Children<Int> }

pub type Event = printed(List<u8>) | ended(exec.ExitStatus)

pub data CannotStart { reason: Text }

// The terminal passes bytes unchanged. With the usual modes it would cut a long answer short, and
// a Ctrl-C or a Ctrl-D inside an answer would end the program unsaved.
fn transparent_modes() -> exec.TerminalModes {
  var modes = exec.TerminalModes {}
  modes.set([:icanon, :echo, :isig, :iexten, :ixon, :icrnl, :opost], false)
  modes
}

pub fn Program.start(command: Command) -> Program {
  (columns, rows) = if Terminal.size(:output) is :ok(c, r) { (c, r) } else { (80, 24) }
  options = exec.Start {
    input: :terminal,
    output: :terminal,
    error: :terminal,
    terminal_modes: transparent_modes(),
    rows,
    columns,
    // The program may be a script, and nothing that it started should outlive the session.
    group: :tree(0s),
  }

  started = exec.start(command, options)
  if started is :not_runnable { fail CannotStart { reason: "it isn't a program" } }
  if started is :failed(cause) { fail CannotStart { reason: "{cause}" } }

  var running = Children<Int>.new(system.no_limit)
  _ = running.add(key, started, stop: exec.StopOptions { grace })
  Program { running }
}

// Writes the lines that were sent, and waits for an event. Canceling it loses nothing.
pub fn Program.wait(edit self) { @running.wait() }

pub fn Program.next_event(edit self) -> Event? {
  match take (try @running.next()) {
    :output(_, bytes) | :error(_, bytes) => :printed(bytes)
    :exited(_, outcome) => :ended(outcome.status)
    :writable(_) => panic("the input queue has no limit, so it's never full")
  }
}

pub fn Program.send_line(edit self, line: [u8]) {
  match @running.send(key, concat([line, "\n"])) {
    :queued => {}
    // The program has closed its terminal, so its end or an unacknowledged save is reported next.
    :closed => {}
    :full => panic("the input queue has no limit")
  }
}

// While it's paused, the program blocks if it prints.
pub fn Program.pause_output(edit self, is_paused: Bool) { @running.pause(key, :output, is_paused) }

// Begins to stop the program. An `ended` event follows.
pub fn Program.stop(edit self) { @running.stop(key) }
