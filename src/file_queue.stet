// The files that have changed and haven't been read yet, in the order that they landed. Half a file
// must not be read, since it would replace all of that file's runs. Linux can only say whether a
// file is still open for writing if the watcher's own user has it, so for the others this keeps
// track of writes and closes.

// How long to wait for a close that may never come, as when a file is only linked into place.
const time_to_close = 1m

// A file gets its place when it lands, and not when its sync begins or its mode is changed. Saving
// it again doesn't lose it that place.
pub type Arrival {
  pub readonly file: Text,
  pub readonly has_landed: Bool,  // false if it has only been listed, begun or given a new mode
  place: Int,
  last_write: MonotonicTime?,  // none if it has been closed since
}

pub fn Arrival.seems_finished(self, now: MonotonicTime) -> Bool {
  last_write = @last_write else return true
  now - last_write >= time_to_close
}

pub type FileQueue { files: Map<Text, Arrival> = Map(), next_place: Int = 0 }

pub fn FileQueue.new() -> FileQueue { FileQueue {} }
pub fn FileQueue.is_empty(self) -> Bool { @files.is_empty() }
pub fn FileQueue.has(self, file: Str) -> Bool { @files.has(file) }

// Adds a file without changing what's known about its writes.
pub fn FileQueue.add(edit self, file: Str) {
  if not @has(file) { @note(file, none, has_landed: false) }
}

pub fn FileQueue.add_written(edit self, file: Str, now: MonotonicTime) {
  @note(file, now, has_landed: false)
}

pub fn FileQueue.add_closed(edit self, file: Str) { @note(file, none, has_landed: true) }

fn FileQueue.note(edit self, file: Str, last_write: MonotonicTime?, has_landed: Bool) {
  if edit @files.get(file) is some(arrival) and arrival.has_landed {
    arrival.last_write = last_write
    return
  }

  @files[file] = Arrival { file, has_landed, place: @next_place, last_write }
  @next_place += 1
}

// Empties the queue, and returns its files in order.
pub fn FileQueue.take_all(edit self) -> List<Arrival> {
  var arrivals = replace(edit @files, Map()).values()
  arrivals.sort_by(arrival => arrival.place)
  arrivals
}

// Keeps a file that couldn't be read yet. It gets a new place when it next lands.
pub fn FileQueue.put_back(edit self, arrival: Arrival) {
  @files[arrival.file] = Arrival { ..arrival, has_landed: false }
}
