// Runs the exercise program on a pseudo-terminal of its own. On a pipe, most programs would keep
// their prompts in a buffer.
import children { Children }
import exec
import system
import tasks
import ./leader

// How long the program has between SIGTERM and SIGKILL.
const grace = 2s

// The leader's report can overtake what the program printed last, which has this long to arrive.
const last_output_time = 100ms

// `Children` keeps each child under a key, and there's just one here.
const key = 0

pub type Program { running: Children<Int> }

pub type Event = printed(List<u8>) | ended(exec.ExitStatus, last_output: List<u8>)

// Whether the wrapper stopped the program, or else how it ended by itself.
pub type Fate = stopped | ended(exec.ExitStatus)

pub data CannotStart { reason: Text }

// The terminal passes bytes unchanged. With the usual modes it would cut a long answer short, and
// a Ctrl-C or a Ctrl-D inside an answer would end the program unsaved.
fn transparent_modes() -> exec.TerminalModes {
  var modes = exec.TerminalModes {}
  modes.set([:icanon, :echo, :isig, :iexten, :ixon, :icrnl, :opost], false)
  modes
}

// `command` starts the leader, which starts the program.
pub fn Program.start(command: Command) -> Program {
  (columns, rows) = if Terminal.size(:output) is :ok(c, r) { (c, r) } else { (80, 24) }
  options = exec.Start {
    input: :terminal,
    output: :terminal,
    error: :pipe,
    terminal_modes: transparent_modes(),
    rows,
    columns,
    // The program may be a script, and nothing that it started should outlive the session.
    group: :tree(0s),
  }

  started = exec.start(command, options)
  if started is :not_runnable { fail CannotStart { reason: "it isn't a program" } }
  if started is :failed(cause) { fail CannotStart { reason: "{cause}" } }
  if started is :started(child) { wait_for_start(child) }

  var running = Children<Int>.new(system.no_limit)
  _ = running.add(key, started, stop: exec.StopOptions { signal: :kill })
  Program { running }
}

// Only one byte is read if all is well, so that the next report is left for `wait`.
fn wait_for_start(child: exec.Child) {
  reports = Exec.stream(child, :error) else panic("the leader reports on a pipe")
  var line = List<u8>()
  while not line.ends_with("\n") {
    if Net.read(reports, edit line, 1) is not :ok(_) {
      fail CannotStart { reason: "it was lost as it started" }
    }
  }

  if line.size > 1 { fail CannotStart { reason: line.trim().utf8_lossy() } }
}

// Writes the lines that were sent, and waits for an event. Canceling it loses nothing.
pub fn Program.wait(edit self) { @running.wait() }

pub fn Program.next_event(edit self) -> Event? {
  match take (try @running.next()) {
    :output(_, bytes) => :printed(bytes)
    :error(_, report) => match leader.read_exit(report) {
      some(status) => :ended(status, @read_last_output())
      none => :printed(report)
    }
    // This is the leader's own end, which is only news if it was killed before it could report.
    :exited(_, outcome) => :ended(outcome.status, [])
    :writable(_) => panic("the input queue has no limit, so it's never full")
  }
}

fn Program.read_last_output(edit self) -> List<u8> {
  var output = List<u8>()
  tasks.limit_waits(last_output_time, () => {
    while not @is_gone() and not tasks.is_canceled() {
      @running.wait()
      if @running.next() is some(:output(_, bytes)) { output.extend(bytes) }
    }
  })

  output
}

// Whether the program and all that it started have ended.
pub fn Program.is_gone(self) -> Bool { @running.is_empty() }

pub fn Program.send_line(edit self, line: [u8]) {
  match @running.send(key, concat([line, "\n"])) {
    :queued => {}
    // The program has closed its terminal, so its end or an unacknowledged save is reported next.
    :closed => {}
    :full => panic("the input queue has no limit")
  }
}

// While it's paused, the program blocks if it prints.
pub fn Program.pause_output(edit self, is_paused: Bool) { @running.pause(key, :output, is_paused) }

// Begins to stop the program and all that it started. `Children.stop` would give them no grace if
// some lines were still unwritten.
pub fn Program.stop(edit self) {
  child = @running.child(key) else return
  _ = Exec.signal(child, :term, group: true)
  @running.set_time_limit(key, grace)
}
