// A second copy of the wrapper, which stands between it and the program as a shell would.
//
// When the first process on a terminal exits, Linux sends SIGHUP to those in the foreground. If
// that process were the program, a helper that's still writing its work would be killed. So the
// leader comes first, and stays until everything else has gone or is being stopped.
//
// It reports to the wrapper on standard error. The first line is empty, or says why the program
// couldn't start. The second says how the program ended.
import exec
import io
import sockets { SignalQueue }
import tasks
import unix { SignalKind }

pub fn run(command: Command) {
  if Exec.adopt_orphans() is :failed(cause) { return io.print_error("{cause}") }
  options = exec.Start {
    input: :inherit,
    output: :inherit,
    error: :same_as_output,
    group: :new_group,
  }

  // The SIGTERM that stops the others comes here too.
  sockets.receive_signals([:chld, :term], signals => {
    match exec.start(command, options) {
      :started(program) => lead(program, signals)
      :not_runnable => io.print_error("it isn't a program")
      :failed(cause) => io.print_error("{cause}")
    }
  })
}

fn lead(program: exec.Child, signals: SignalQueue) {
  :ok(terminal) = Exec.standard_stream(:input) else panic("the leader has no terminal")
  _ = Exec.set_foreground(terminal, program)

  // If the program has used the terminal already, it was suspended for that.
  resume(program)
  io.print_error("")

  var is_stopping = false
  _ = tasks.race(
    () => while signals.next() is some(signal) {
      if signal is :term {
        is_stopping = true
        resume(program)
      }

      _ = reap_orphans()
    },
    () => report_exit(program),
  )

  while not is_stopping and has_orphans() { is_stopping = signals.next() is some(:term) }

  // Whatever is still acting on SIGTERM is then spared the SIGHUP.
  _ = Exec.reclaim_foreground(terminal)
}

fn resume(program: exec.Child) { _ = Exec.signal(program, :cont, group: true) }

fn report_exit(program: exec.Child) {
  loop {
    match Exec.wait(program) {
      :exited(code) => return io.print_error("exited {code}")
      :killed(signal) => return io.print_error("killed {signal}")
      // There's no shell in which the learner could resume a program that suspends itself.
      :stopped(signal) => if signal == SignalKind.tstp.number { resume(program) }
      else => panic("nothing else waits for the program")
    }
  }
}

// An orphan seems to be running until it's reaped. Returns whether any had exited.
fn reap_orphans() -> Bool {
  :ok(pids) = Exec.unreaped() else return false
  for pid in pids {
    // Dropping one without a wait would kill its group.
    if Exec.take_adopted(pid) is :ok(orphan) { _ = as_cleanup(() => exec.wait_for_end(orphan)) }
  }

  not pids.is_empty()
}

// One that exits during the search may leave orphans of its own.
fn has_orphans() -> Bool {
  loop {
    is_any_running = Exec.adopted() is :ok([_, ..])
    if not reap_orphans() { return is_any_running }
  }
}

pub fn read_exit(report: [u8]) -> exec.ExitStatus? {
  (word, digits) = (try report.utf8()).trim().cut(' ')
  number = try (try digits).to_int()
  match word {
    "exited" => :exited(number)
    "killed" => :killed(number)
    else => none
  }
}
