// The accepted runs of one hole.
import json { Json }
import ./runs { Interval, Millimetres, Run }

// A run, and where it was logged. `file` is a path below the drop folder.
pub data Entry {
  run: Run,
  file: Text,
  line: Size,
  // The gap above and the excess that its row excuses. They're no part of the run, so a change to
  // them leaves it unchanged.
  uncored: Millimetres? = none,
  excess: Millimetres? = none,
}

pub Entry is Json

// Whether two entries differ only in their excuses, if at all.
pub fn Entry.is_same_row(self, other: Entry) -> Bool {
  @run == other.run and @file == other.file and @line == other.line
}

pub type Hole { pub readonly entries: List<Entry> = [] }
  // The runs are in order of depth, and each ends at or above the top of every later one.
  claim every i in 0..@entries.size {
    every j in i + 1..@entries.size { @entries[i].run.depths.bottom <= @entries[j].run.depths.top }
  }

pub fn Hole.new() -> Hole { Hole {} }

// No millimetre is counted twice.
pub proof fn depth_is_in_one_run(hole: Hole, depth: Int, i: Size, j: Size) {
  require i < hole.entries.size and j < hole.entries.size
  require hole.entries[i].run.depths.covers(depth) and hole.entries[j].run.depths.covers(depth)

  claim i == j
}

// The position of the first run that ends below a depth, or the number of runs if none does.
fn Hole.first_ending_below(self, depth: Int) -> Size {
  @entries.partition_point(entry => entry.run.depths.bottom <= depth)
}

// Finds an accepted run, whichever file and line it came from.
pub fn Hole.find(self, run: Run) -> read Entry? {
  claim every entry: Entry {
    (result == entry) == (@entries.has(entry) and entry.run == run)
  }

  entry = try @entries.get(@first_ending_below(run.depths.top))
  if entry.run == run { entry } else { none }
}

// Finds the shallowest run that overlaps these depths.
pub fn Hole.in_the_way_of(self, depths: Interval) -> read Entry? {
  claim (result is none) == not @entries.any(other => other.run.depths.overlaps(depths))
  claim if result is some(first) {
    @entries.has(first) and first.run.depths.overlaps(depths) and every other in @entries {
      if other.run.depths.overlaps(depths) { first.run.depths.top <= other.run.depths.top }
    }
  }

  next = try @entries.get(@first_ending_below(depths.top))
  if next.run.depths.overlaps(depths) { next } else { none }
}

// All the runs that overlap these depths.
pub fn Hole.overlapping(self, depths: Interval) -> [Entry] {
  below = @entries[@first_ending_below(depths.top)..]
  below[..below.partition_point(other => other.run.depths.top < depths.bottom)]
}

// Accepts a run and returns none, or else returns the shallowest accepted run that it overlaps.
pub fn Hole.offer(edit self, entry: Entry) -> Entry? {
  claim if result is some(earlier) {
    @entries == old @entries
      and @entries.has(earlier)
      and earlier.run.depths.overlaps(entry.run.depths)
  }

  claim if result is none {
    not (old @entries).any(earlier => earlier.run.depths.overlaps(entry.run.depths))
  }

  claim if result is none {
    every other: Entry {
      @entries.has(other) == ((old @entries).has(other) or other == entry)
    }
  }

  if @in_the_way_of(entry.run.depths) is some(earlier) { return earlier }
  @entries.insert(@first_ending_below(entry.run.depths.top), entry)
  none
}

// Has an accepted run come from another row, which lists it unchanged.
pub fn Hole.restate(edit self, entry: Entry) {
  require @find(entry.run) is not none
  claim every other: Entry {
    @entries.has(other)
      == if other.run == entry.run { other == entry } else { (old @entries).has(other) }
  }

  @entries[@first_ending_below(entry.run.depths.top)] = entry
}

// Takes out the runs that came from a file.
pub fn Hole.withdraw(edit self, file: Str) {
  claim every entry: Entry {
    @entries.has(entry) == ((old @entries).has(entry) and entry.file != file)
  }

  @entries.retain(entry => entry.file != file)
}

// Takes out those of these runs that it has.
pub fn Hole.remove(edit self, leaving: Set<Entry>) {
  claim every entry: Entry {
    @entries.has(entry) == ((old @entries).has(entry) and not leaving.has(entry))
  }

  @entries.retain(entry => not leaving.has(entry))
}
