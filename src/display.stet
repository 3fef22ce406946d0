// Writes to standard output from a task of its own, so that a frozen terminal holds up neither a
// deadline nor the save. A write can't be a side of the relay's race, because one that's canceled
// partway counts as lost output.
import io
import tasks

const changed = tasks.Notify.new()

pub data Status { unwritten_bytes: Int = 0, is_lost: Bool = false }

pub shared port Display = OutputQueue { add, close, status, next, finish_write }

pub type OutputQueue {
  queued: List<u8> = [],
  progress: Status = Status {},
  is_closed: Bool = false,
}

pub fn OutputQueue.new() -> OutputQueue { OutputQueue {} }

// Once the screen is lost, there's nobody to keep output for.
pub fn OutputQueue.add(edit self, bytes: [u8]) {
  if bytes.is_empty() or @progress.is_lost { return }
  @queued.extend(bytes)
  @progress.unwritten_bytes += bytes.size
  changed.wake_all()
}

pub fn OutputQueue.close(edit self) {
  @is_closed = true
  changed.wake_all()
}

pub fn OutputQueue.status(self) -> Status { @progress }

// Returns none if there's nothing to write yet, and no bytes if there never will be.
pub fn OutputQueue.next(edit self) -> List<u8>? {
  if @queued.is_empty() and not @is_closed { return none }
  replace(edit @queued, [])
}

// `count` is none if the write failed.
pub fn OutputQueue.finish_write(edit self, count: Int?) {
  if count is some(bytes) {
    @progress.unwritten_bytes -= bytes
  } else {
    @progress = Status { is_lost: true }
  }

  changed.wake_all()
}

// Writes all that's added until the display is closed, or a write fails.
pub fn write_until_closed() {
  while changed.wait_for_item(() => Display.next()) is :ok(bytes) and not bytes.is_empty() {
    io.write_stdout(bytes) catch _ { return Display.finish_write(none) }
    Display.finish_write(bytes.size)
  }
}

pub fn wait_for_change(from: Status) {
  _ = changed.wait_until(forever, () => Display.status() != from)
}
