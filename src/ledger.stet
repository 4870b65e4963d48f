// The accepted runs of every hole, and what a tablet file does to them.
import ./holes { Entry, Hole }
import ./runs { Run }

pub data Overlap { refused: Entry, earlier: Entry }

pub type Ledger {
  // A hole stays here, empty, after its last run is withdrawn.
  pub readonly holes: Map<Text, Hole> = Map(),
  // An index, so that replacing a file needn't search every hole.
  holes_by_file: Map<Text, List<Text>> = Map(),
}
  claim every name, hole in @holes {
    every entry in hole.entries { entry.run.hole == name }
  }
  claim every name, hole in @holes {
    every entry in hole.entries {
      @holes_by_file.get(entry.file) is some(names) and names.has(name)
    }
  }
  claim every _, names in @holes_by_file {
    every name in names { @holes.has(name) }
  }

pub fn Ledger.new() -> Ledger {
  claim every entry: Entry { not result.has(entry) }

  Ledger {}
}

pub spec fn Ledger.has(self, entry: Entry) -> Bool {
  @holes.get(entry.run.hole) is some(hole) and hole.entries.has(entry)
}

// Whether a run is accepted, from any line of a file.
pub spec fn Ledger.has_run(self, file: Str, run: Run) -> Bool {
  any entry: Entry { @has(entry) and entry.file == file and entry.run == run }
}

// Whether a run is accepted, from any file.
pub spec fn Ledger.has_anywhere(self, run: Run) -> Bool {
  any entry: Entry { @has(entry) and entry.run == run }
}

// Whether a run is accepted from one of these files.
pub spec fn Ledger.is_held_by(self, run: Run, files: Set<Text>) -> Bool {
  any entry: Entry { @has(entry) and entry.run == run and files.has(entry.file) }
}

// Whether this is a true reason to refuse a run.
pub spec fn Ledger.bears_out(self, overlap: Overlap) -> Bool {
  @has(overlap.earlier)
    and overlap.earlier.run.hole == overlap.refused.run.hole
    and overlap.earlier.run.depths.overlaps(overlap.refused.run.depths)
}

// Whether this is a true reason to refuse a run, and no shallower run is in its way.
pub spec fn Ledger.is_first_in_the_way(self, overlap: Overlap) -> Bool {
  @bears_out(overlap) and every other: Entry {
    if @bears_out(Overlap { ..overlap, earlier: other }) {
      overlap.earlier.run.depths.top <= other.run.depths.top
    }
  }
}

// Whether some accepted run shares a millimetre with this one.
pub spec fn Ledger.blocks(self, run: Run) -> Bool {
  any other: Entry {
    @has(other) and other.run.hole == run.hole and other.run.depths.overlaps(run.depths)
  }
}

// Whether each run that a file has is one of these.
pub spec fn Ledger.has_only(self, file: Str, entries: [Entry]) -> Bool {
  every entry: Entry {
    if entry.file == file and @has(entry) { entries.has(entry) }
  }
}

// Whether each run that was accepted, and is among `entries`, is still in place or is now `file`'s.
pub spec fn Ledger.keeps_runs(self, before: Ledger, file: Str, entries: [Entry]) -> Bool {
  every entry: Entry {
    if before.has(entry) and entries.any(row => row.run == entry.run) {
      @has(entry) or @has_run(file, entry.run)
    }
  }
}

// Whether two ledgers have the same runs from the same lines, whatever their excuses.
pub spec fn Ledger.has_same_rows(self, before: Ledger) -> Bool {
  (every entry: Entry {
    if @has(entry) { before.has_row(entry) }
  })
    and every entry: Entry {
      if before.has(entry) { @has_row(entry) }
    }
}

// Whether a run is accepted from this line of this file, whatever its excuses.
pub spec fn Ledger.has_row(self, entry: Entry) -> Bool {
  any held: Entry { @has(held) and held.is_same_row(entry) }
}

// Whether these rows have taken over what they can from the files that have gone, and no more has
// changed. No run is added or lost, and no gone file keeps a run that one of the rows lists.
pub spec fn Ledger.is_taken_over(self, before: Ledger, rows: [Entry], gone: Set<Text>) -> Bool {
  (every entry: Entry {
    if before.has(entry) and not @has(entry) {
      gone.has(entry.file) and rows.any(row => row.run == entry.run and @has(row))
    }
  })
    and (every entry: Entry {
      if @has(entry) and not before.has(entry) {
        rows.has(entry) and before.is_held_by(entry.run, gone)
      }
    })
    and every row in rows { not @is_held_by(row.run, gone) }
}

// The holes in which a file has accepted runs.
pub fn Ledger.holes_of(self, file: Str) -> List<Text> {
  claim every entry: Entry {
    if @has(entry) and entry.file == file { result.has(entry.run.hole) }
  }

  claim every name in result { @holes.has(name) }

  @holes_by_file.get(file) else []
}

// A quick form of `has`.
pub fn Ledger.is_accepted(self, entry: Entry) -> Bool {
  claim result == @has(entry)

  @find(entry.run) == entry
}

// A quick form of `has_anywhere`.
pub fn Ledger.is_accepted_anywhere(self, run: Run) -> Bool {
  claim result == @has_anywhere(run)

  @find(run) is not none
}

// Finds an accepted run, whichever file and line it came from.
pub fn Ledger.find(self, run: Run) -> read Entry? {
  claim every entry: Entry { (result == entry) == (@has(entry) and entry.run == run) }

  hole = try @holes.get(run.hole)
  hole.find(run)
}

// The file that a run was accepted from, if it's one of these.
pub fn Ledger.holder_among(self, run: Run, files: Set<Text>) -> Str? {
  claim (result is not none) == @is_held_by(run, files)

  held = try @find(run)
  if files.has(held.file) { held.file } else { none }
}

// The files that have an accepted run which one of these rows lists unchanged.
pub fn Ledger.holders(self, rows: [Entry]) -> Set<Text> {
  claim every entry: Entry {
    if @has(entry) and rows.any(row => row.run == entry.run) { result.has(entry.file) }
  }

  var files = Set<Text>()
  for row in rows {
    if @find(row.run) is some(entry) { _ = files.add(entry.file) }
  }

  files
}

pub fn Ledger.has_room_for(self, run: Run) -> Bool {
  claim result == not @blocks(run)

  @in_the_way_of(run) is none
}

// Finds the shallowest accepted run that this one overlaps.
pub fn Ledger.in_the_way_of(self, run: Run) -> read Entry? {
  hole = try @holes.get(run.hole)
  hole.in_the_way_of(run.depths)
}

// The accepted runs that these rows overlap, and that are from the same file.
pub fn Ledger.own_runs_under(self, entries: [Entry]) -> Set<Run> {
  var runs = Set<Run>()
  for entry in entries {
    hole = @holes.get(entry.run.hole) else continue
    for held in hole.overlapping(entry.run.depths) {
      if held.file == entry.file and held.run != entry.run { _ = runs.add(held.run) }
    }
  }

  runs
}

pub fn Ledger.has_file(self, file: Str) -> Bool {
  claim every entry: Entry {
    if @has(entry) and entry.file == file { result }
  }

  @holes_by_file.has(file)
}

// Accepts a run and returns none, or else says why it's refused.
pub fn Ledger.offer(edit self, entry: Entry) -> Overlap? {
  claim if result is some(overlap) { overlap.refused == entry and @bears_out(overlap) }
  claim if result is none { not (old self).has(entry) }
  claim every other: Entry {
    @has(other) == ((old self).has(other) or (result is none and other == entry))
  }

  if @holes.get_or_insert(entry.run.hole, Hole.new()).offer(entry) is some(earlier) {
    return Overlap { refused: entry, earlier }
  }

  @holes_by_file.get_or_insert(entry.file, []).push_unique(entry.run.hole)
  none
}

// Gives an accepted run the excuses that its row has now.
pub fn Ledger.set_excuses(edit self, entry: Entry) {
  require @find(entry.run) is some(held) and held.is_same_row(entry)

  @restate(entry)
}

// Has an accepted run come from another row, which lists it unchanged.
fn Ledger.restate(edit self, entry: Entry) {
  require @find(entry.run) is not none
  claim every other: Entry {
    @has(other) == if other.run == entry.run { other == entry } else { (old self).has(other) }
  }

  edit hole = @holes.get(entry.run.hole) else panic("it has the run")
  hole.restate(entry)
  @holes_by_file.get_or_insert(entry.file, []).push_unique(entry.run.hole)
}

// Brings the index up to date for files that have lost runs. It searches all of their holes, so
// it's done once for many runs.
fn Ledger.reindex(edit self, files: Set<Text>) {
  claim identical(@holes, old @holes)

  for file in files {
    var names = @entries_of(file).map(entry => entry.run.hole)
    names.dedup()
    if names.is_empty() {
      _ = @holes_by_file.swap_remove(file)
    } else {
      @holes_by_file[file] = names
    }
  }
}

fn Ledger.withdraw(edit self, file: Str) {
  claim every entry: Entry {
    @has(entry) == ((old self).has(entry) and entry.file != file)
  }

  names = @holes_of(file)
  for at, name in names {
    invariant every entry: Entry {
      @has(entry)
        == ((old self).has(entry) and not (entry.file == file and names[..at].has(entry.run.hole)))
    }

    edit hole = @holes.get(name) else panic("holes are never removed")
    hole.withdraw(file)
  }

  _ = @holes_by_file.swap_remove(file)
}

// Replaces a file's runs with those that it has now, and returns the ones that are refused.
pub fn Ledger.replace_file(edit self, file: Str, entries: [Entry]) -> List<Overlap> {
  require every entry in entries { entry.file == file }

  // Other files' runs are left alone, and nothing is left of this file's earlier version.
  claim every entry: Entry {
    if entry.file != file { @has(entry) == (old self).has(entry) }
  }

  claim every entry: Entry {
    if entry.file == file and @has(entry) { entries.has(entry) }
  }

  // Each run is accepted or reported, and each report names an accepted run that it overlaps.
  claim every entry in entries {
    @has(entry) or result.any(overlap => overlap.refused == entry)
  }

  claim every overlap in result { entries.has(overlap.refused) and @bears_out(overlap) }

  // No run is both accepted and reported, or reported twice.
  claim every entry in entries {
    Int(@has(entry)) + result.count(overlap => overlap.refused == entry) == entries.count_of(entry)
  }

  // An accepted run that's still in the file is never lost, whatever has been typed around it.
  claim every entry in entries {
    if (old self).has_run(file, entry.run) { @has_run(file, entry.run) }
  }

  ordered = @unchanged_first(file, entries)
  @withdraw(file)
  var overlaps = List<Overlap>()
  for at, entry in ordered {
    invariant every other: Entry {
      if other.file != file { @has(other) == (old self).has(other) }
    }

    invariant every other: Entry {
      if other.file == file and @has(other) { ordered[..at].has(other) }
    }

    invariant every other: Entry {
      if other.file == file {
        Int(@has(other)) + overlaps.count(overlap => overlap.refused == other)
          == ordered[..at].count_of(other)
      }
    }

    invariant every done in ordered[..at] {
      if (old self).has_run(file, done.run) { @has_run(file, done.run) }
    }

    if @offer(entry) is some(overlap) {
      // Two runs that were both accepted can't overlap, so only its own repeat is in such a run's
      // way.
      prove if (old self).has_run(file, entry.run) {
        overlap.earlier.file == file and overlap.earlier.run == entry.run
      } by {
        prove overlap.earlier.file != file or (old self).has_run(file, overlap.earlier.run)
      }

      overlaps.push(overlap)
    }
  }

  overlaps
}

// Takes out those of these runs that are accepted, offers them all in turn, and returns the ones
// that are refused.
pub fn Ledger.offer_again(edit self, entries: [Entry]) -> List<Overlap> {
  claim every entry: Entry {
    if not entries.has(entry) { @has(entry) == (old self).has(entry) }
  }

  claim every entry in entries {
    @has(entry) or result.any(overlap => overlap.refused == entry)
  }

  // A run is never refused for one that comes after it.
  claim every overlap in result { @bears_out(overlap) and overlap.is_in_turn(entries) }

  held = Set.of(entries.filter(entry => @is_accepted(entry)))
  @remove(held)
  var overlaps = List<Overlap>()
  for at, entry in entries {
    invariant every other: Entry {
      if entries.has(other) {
        not @has(other) or entries[..at].has(other)
      } else {
        @has(other) == (old self).has(other)
      }
    }

    if @offer(entry) is some(overlap) { overlaps.push(overlap) }
  }

  displaced = overlaps.filter(overlap => held.has(overlap.refused))
  @reindex(Set.of(displaced.map(overlap => overlap.refused.file)))
  overlaps
}

// Whether one of these runs was refused for a run that's ahead of it, or that isn't among them.
spec fn Overlap.is_in_turn(self, entries: [Entry]) -> Bool {
  any at in 0..entries.size {
    entries[at] == @refused and (entries[..at].has(@earlier) or not entries.has(@earlier))
  }
}

fn Ledger.remove(edit self, leaving: Set<Entry>) {
  claim every entry: Entry {
    @has(entry) == ((old self).has(entry) and not leaving.has(entry))
  }

  names = Set.of(leaving.map(entry => entry.run.hole))
  for name in names {
    invariant every entry: Entry {
      @has(entry)
        == ((old self).has(entry) and (not leaving.has(entry) or _rest.has(entry.run.hole)))
    }

    if edit @holes.get(name) is some(hole) { hole.remove(leaving) }
  }
}

// The runs that were already accepted go first, so that a mistyped line above one of them is
// refused, and doesn't take its place.
fn Ledger.unchanged_first(self, file: Str, entries: [Entry]) -> List<Entry> {
  claim is_permutation(result, entries)
  claim every j in 0..result.size {
    every i in 0..j {
      if @has_run(file, result[j].run) { @has_run(file, result[i].run) }
    }
  }

  accepted = Set.of(@entries_of(file).map(entry => entry.run))
  prove every entry in entries { accepted.has(entry.run) == @has_run(file, entry.run) }
  entries.sorted_by(entry => not accepted.has(entry.run))
}

// Has each row take over the accepted run that it lists unchanged, if that run's file has gone. Of
// two rows with the same run, the first does. Returns the files that lose a run.
pub fn Ledger.take_over(edit self, rows: [Entry], gone: Set<Text>) -> Set<Text> {
  proved require every row in rows { not gone.has(row.file) }

  claim @is_taken_over(old self, rows, gone)
  claim gone.has_all(result)

  var losers = Set<Text>()
  for row in rows {
    loser = @holder_among(row.run, gone) else continue
    _ = losers.add(loser)
    @restate(row)
  }

  @reindex(losers)
  losers
}

fn Ledger.entries_of(self, file: Str) -> List<Entry> {
  claim every entry: Entry { result.has(entry) == (@has(entry) and entry.file == file) }

  names = @holes_of(file)
  var found = List<Entry>()
  for at, name in names {
    invariant every entry: Entry {
      found.has(entry) == (@has(entry) and entry.file == file and names[..at].has(entry.run.hole))
    }

    hole = @holes.get(name) else panic("holes are never removed")
    found.append(hole.entries.filter(entry => entry.file == file))
  }

  found
}
