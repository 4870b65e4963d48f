// The files that have changed and haven't been read yet. Half a file must not be read, since it
// would replace all of that file's runs. Linux can only say whether a file is still open for
// writing if the watcher's own user has it, so for the others this keeps track of writes and
// closes.

// How long to wait for a close that may never come, as when a file is only linked into place.
const quiet_time = 1m

pub type Arrivals {
  // In the order that they came. A file has a time if it has been written since it was last closed.
  last_write: Map<Text, MonotonicTime?> = Map(),
}

pub fn Arrivals.new() -> Arrivals { Arrivals {} }
pub fn Arrivals.is_empty(self) -> Bool { @last_write.is_empty() }
pub fn Arrivals.has(self, file: Str) -> Bool { @last_write.has(file) }

// Adds a file without changing what's known about its writes.
pub fn Arrivals.add(edit self, file: Str) {
  if not @last_write.has(file) { @last_write[file] = none }
}

pub fn Arrivals.add_written(edit self, file: Str, now: MonotonicTime) { @last_write[file] = now }
pub fn Arrivals.add_closed(edit self, file: Str) { @last_write[file] = none }

// Calls `is_done` with each file and whether it seems finished, and keeps those that aren't done.
pub fn Arrivals.drain(edit self, now: MonotonicTime, is_done: fn(Str, Bool) -> Bool) {
  for file, written in replace(edit @last_write, Map()) {
    seems_finished = if written is some(time) { now - time >= quiet_time } else { true }
    if not is_done(file, seems_finished) { @last_write[file] = written }
  }
}
