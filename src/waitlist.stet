// The runs that were refused only for an overlap, and that wait for room. They aren't saved, since
// each start reads every file, and they're the runs there that the ledger doesn't have.
import ./holes { Entry }
import ./ledger { Ledger, Overlap }
import ./openings { Heirs, Opening }
import ./tablet { Version }

// A file's waiting runs, from the first line down, and the version that lists them. One with none
// is kept until the round ends, in case a run of its own has to give way to an earlier one.
data Listing { version: Version, entries: List<Entry> }

pub type Waitlist { files: Map<Text, Listing> = Map() }
  claim every file, listing in @files {
    every entry in listing.entries { entry.file == file }
  }

pub fn Waitlist.new() -> Waitlist { Waitlist {} }

pub spec fn Waitlist.has(self, entry: Entry) -> Bool {
  @files.get(entry.file) is some(listing) and listing.entries.has(entry)
}

// Replaces a file's waiting runs.
pub fn Waitlist.set(edit self, file: Str, version: Version, take entries: List<Entry>) {
  proved require every entry in entries { entry.file == file }

  claim every entry: Entry {
    @has(entry) == if entry.file == file { (old entries).has(entry) } else { (old self).has(entry) }
  }

  @files[file] = Listing { version, entries }
}

// Has the runs that lost their places wait, if their files still list them, and stops the wait of
// those that are now accepted.
pub fn Waitlist.revise(edit self, displaced: [Entry], book: Ledger) {
  for entry in displaced {
    if edit @files.get(entry.file) is some(listing) { listing.entries.push(entry) }
  }

  for _, edit listing in @files {
    listing.entries.retain(entry => not book.is_accepted(entry))
    listing.entries.sort_by(entry => entry.line)
  }
}

// Forgets the files that have no waiting runs, and returns whether there were any.
pub fn Waitlist.forget_empty(edit self) -> Bool {
  claim every entry: Entry { @has(entry) == (old self).has(entry) }
  claim result or identical(self, old self)

  if @files.all((_, listing) => not listing.entries.is_empty()) { return false }
  @files.retain((_, listing) => not listing.entries.is_empty())
  true
}

pub fn Waitlist.remove(edit self, file: Str) {
  claim every entry: Entry {
    @has(entry) == ((old self).has(entry) and entry.file != file)
  }

  _ = @files.swap_remove(file)
}

// The files that have waiting runs, or were read in this round.
pub fn Waitlist.file_names(self) -> List<Text> { @files.keys() }

pub fn Waitlist.entries_of(self, files: [Text]) -> List<Entry> {
  claim every entry: Entry { result.has(entry) == (@has(entry) and files.has(entry.file)) }

  var found = List<Entry>()
  for file in files {
    if @files.get(file) is some(listing) { found.extend(listing.entries) }
  }

  found
}

// Each waiting run, with the shallowest accepted run that it overlaps now.
pub fn Waitlist.overlaps(self, book: Ledger) -> List<Overlap> {
  claim every overlap in result { @has(overlap.refused) and book.is_first_in_the_way(overlap) }
  claim every entry: Entry {
    if @has(entry) and book.blocks(entry.run) { result.any(overlap => overlap.refused == entry) }
  }

  var found = List<Overlap>()
  for _, listing in @files {
    invariant every entry: Entry {
      if @has(entry) and book.blocks(entry.run) and not _rest.has(entry.file) {
        found.any(overlap => overlap.refused == entry)
      }
    }

    for refused in listing.entries {
      if book.in_the_way_of(refused.run) is some(earlier) {
        found.push(Overlap { refused, earlier })
      }
    }
  }

  found
}

// The files that have an accepted run which is waiting, unchanged, in another file.
pub fn Waitlist.originals(self, book: Ledger) -> Set<Text> {
  var files = Set<Text>()
  for file, listing in @files {
    for entry in listing.entries {
      if book.find(entry.run) is some(held) and held.file != file { _ = files.add(held.file) }
    }
  }

  files
}

// Accepts the runs that there's room for, and returns them. `is_current` says whether a file is
// still in the drop folder as that version. If it isn't, its runs stop waiting.
pub fn Waitlist.let_in(
  edit self,
  edit book: Ledger,
  is_current: fn(Str, Version) -> Bool,
) -> List<Entry> {
  // No run is pushed out, and none gets in but a waiting one whose file was found unchanged.
  claim every entry: Entry {
    book.has(entry) == ((old book).has(entry) or result.has(entry))
  }

  claim every entry in result {
    (old self).has(entry) and is_unchanged(entry.file, _, _) returned true
  }

  // Each other run goes on waiting, unless its file has changed.
  claim every entry: Entry {
    if (old self).has(entry) {
      result.has(entry) or @has(entry) or is_unchanged(entry.file, _, _) returned false
    }
  }

  // No run is left waiting if there's room for it.
  claim every entry: Entry {
    if @has(entry) { (old self).has(entry) and book.blocks(entry.run) }
  }

  @admit(edit book, is_current)
}

// Takes out the runs that are to take over from the files that have gone, and returns them.
// `is_current` is as for `let_in`.
pub fn Waitlist.take_heirs(
  edit self,
  book: Ledger,
  gone: Set<Text>,
  is_current: fn(Str, Version) -> Bool,
) -> List<Entry> {
  // Each was waiting, in a file that was found unchanged, and is the only heir to its run.
  claim every heir in result {
    (old self).has(heir)
      and is_unchanged(heir.file, _, _) returned true
      and not gone.has(heir.file)
      and book.is_held_by(heir.run, gone)
      and every other in result { other.run != heir.run or other == heir }
  }

  // Each other run goes on waiting, unless its file has changed.
  claim every entry: Entry {
    if (old self).has(entry) {
      result.has(entry) or @has(entry) or is_unchanged(entry.file, _, _) returned false
    }
  }

  // A run that could take over is only left waiting if another heir has its run.
  claim every entry: Entry {
    if @has(entry) {
      (old self).has(entry)
        and (gone.has(entry.file)
          or not book.is_held_by(entry.run, gone)
          or result.any(heir => heir.run == entry.run))
    }
  }

  var heirs = Heirs.new(book, gone)
  @admit(edit heirs, is_current)
}

// Offers the runs to an opening in the waiting order, and returns those that it admits.
fn Waitlist.admit<O: Opening>(
  edit self,
  edit opening: O,
  is_current: fn(Str, Version) -> Bool,
) -> List<Entry> {
  claim opening.has_admitted(result, old opening)
  claim every entry in result {
    (old self).has(entry) and is_unchanged(entry.file, _, _) returned true
  }

  claim every entry: Entry {
    if (old self).has(entry) {
      result.has(entry) or @has(entry) or is_unchanged(entry.file, _, _) returned false
    }
  }

  claim every entry: Entry {
    if @has(entry) { (old self).has(entry) and not opening.fits(entry) }
  }

  files = @oldest_first(@files_that_fit(opening))
  var admitted = List<Entry>()
  for at, file in files {
    invariant opening.has_admitted(admitted, old opening)
    invariant every entry in admitted {
      (old self).has(entry) and is_unchanged(entry.file, _, _) returned true
    }

    invariant every entry: Entry {
      if (old self).has(entry) {
        admitted.has(entry) or @has(entry) or is_unchanged(entry.file, _, _) returned false
      }
    }

    invariant every entry: Entry {
      if @has(entry) {
        (old self).has(entry) and (not opening.fits(entry) or files[at..].has(entry.file))
      }
    }

    // An older file may have filled the opening, which saves reading this one.
    if not any_fits(@files[file].entries, opening) { continue }
    Listing { version, entries } = @files.swap_remove(file) else panic("it was just looked at")
    if not is_unchanged(file, version, is_current) { continue }
    (taken, left) = admit_each(entries, edit opening)
    admitted.append(taken)
    @set(file, version, left)
  }

  admitted
}

// Offers each run from the first line down, and returns those that are admitted and the rest.
fn admit_each<O: Opening>(entries: [Entry], edit opening: O) -> (List<Entry>, List<Entry>) {
  claim opening.has_admitted(result.0, old opening)
  claim every entry: Entry {
    entries.has(entry) == (result.0.has(entry) or result.1.has(entry))
  }

  claim every entry in result.1 { not opening.fits(entry) }

  var taken = List<Entry>(), left = List<Entry>()
  for entry in entries {
    invariant opening.has_admitted(taken, old opening)

    if opening.admit(entry) { taken.push(entry) } else { left.push(entry) }
  }

  (taken, left)
}

// The waiting order, which has nothing to do with when the files landed. Ties go by path.
fn Waitlist.oldest_first(self, files: [Text]) -> List<Text> {
  files.sorted_by(file => (@files[file].version.modified, file[..]))
}

fn Waitlist.files_that_fit(self, opening: any Opening) -> List<Text> {
  claim every entry: Entry {
    if @has(entry) and opening.fits(entry) { result.has(entry.file) }
  }

  var files = List<Text>()
  for file, listing in @files {
    invariant every name, other in @files {
      _rest.has(name) or files.has(name) or every entry in other.entries { not opening.fits(entry) }
    }

    if any_fits(listing.entries, opening) { files.push(file) }
  }

  files
}

fn any_fits(entries: [Entry], opening: any Opening) -> Bool {
  entries.any(entry => opening.fits(entry))
}

// A claim can't speak of a callback's answers, so it speaks of this function's.
pub fn is_unchanged(file: Str, version: Version, is_current: fn(Str, Version) -> Bool) -> Bool {
  is_current(file, version)
}
