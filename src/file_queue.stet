// The files that have changed and haven't been read yet, in the order that they landed. Half a file
// must not be read, since it would replace all of that file's runs. Linux can only say whether a
// file is still open for writing if the watcher's own user has it, so for the others this keeps
// track of writes and closes.

// How long to wait for a close that may never come, as when a file is only linked into place.
const time_to_close = 1m

// A file gets its place when it lands, and not when its sync begins or its mode is changed. Saving
// it again doesn't lose it that place.
data Arrival {
  place: Int,
  has_landed: Bool,
  last_write: MonotonicTime?,  // none if it has been closed since
}

pub type FileQueue { files: Map<Text, Arrival> = Map(), next_place: Int = 0 }

pub fn FileQueue.new() -> FileQueue { FileQueue {} }
pub fn FileQueue.is_empty(self) -> Bool { @files.is_empty() }
pub fn FileQueue.has(self, file: Str) -> Bool { @files.has(file) }

// Adds a file without changing what's known about its writes.
pub fn FileQueue.add(edit self, file: Str) {
  if not @has(file) { @note(file, none, has_landed: false) }
}

pub fn FileQueue.add_written(edit self, file: Str, now: MonotonicTime) {
  @note(file, now, has_landed: false)
}

pub fn FileQueue.add_closed(edit self, file: Str) { @note(file, none, has_landed: true) }

fn FileQueue.note(edit self, file: Str, last_write: MonotonicTime?, has_landed: Bool) {
  if edit @files.get(file) is some(arrival) and arrival.has_landed {
    arrival.last_write = last_write
    return
  }

  @files[file] = Arrival { place: @next_place, has_landed, last_write }
  @next_place += 1
}

// Calls `is_done` with each file in turn, whether it seems finished and whether it's known to have
// landed. Keeps those that aren't done.
pub fn FileQueue.drain(edit self, now: MonotonicTime, is_done: fn(Str, Bool, Bool) -> Bool) {
  files = replace(edit @files, Map())
  for file in files.keys().sorted_by(name => files[name].place) {
    arrival = files[file]
    seems_finished = arrival.last_write.map(time => now - time >= time_to_close) else true
    if not is_done(file, seems_finished, arrival.has_landed) {
      @files[file] = Arrival { ..arrival, has_landed: false }
    }
  }
}
