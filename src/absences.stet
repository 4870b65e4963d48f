// The files that are missing from the drop folder, and since when. Some programs save a file by
// deleting it first, so one that's missing may not have gone.

// A file that's back within this time hasn't gone.
const time_to_return = 200ms

pub type Absences { since: Map<Text, MonotonicTime> = Map() }

pub fn Absences.new() -> Absences { Absences {} }
pub fn Absences.is_empty(self) -> Bool { @since.is_empty() }

// Notes that just these files are missing. One that already was keeps its time.
pub fn Absences.set(edit self, missing: [Text], now: MonotonicTime) {
  @since = Map.of(missing, file => (copy file, @since.get(file) else now))
}

// Notes that a file has been back, even if it's missing again.
pub fn Absences.end(edit self, file: Str) { _ = @since.swap_remove(file) }

pub fn Absences.gone_by(self, time: MonotonicTime) -> Set<Text> {
  Set.of(@since.keys().filter(file => time - @since[file] >= time_to_return))
}
