// The runs that were refused only for an overlap, and that wait for room. They aren't saved, since
// each start reads every file, and they're the runs there that the ledger doesn't have.
import ./holes { Entry }
import ./ledger { Ledger, Overlap }
import ./runs { Run }
import ./tablet { Version }

// A file's waiting runs, from the first line down, and the version that lists them. One with none
// is kept until the round ends, in case a run of its own has to give way to an earlier one.
data Listing { version: Version, entries: List<Entry> }

pub type Waitlist { files: Map<Text, Listing> = Map() }
  claim every file, listing in @files {
    every entry in listing.entries { entry.file == file }
  }

pub fn Waitlist.new() -> Waitlist { Waitlist {} }

pub spec fn Waitlist.has(self, entry: Entry) -> Bool {
  @files.get(entry.file) is some(listing) and listing.entries.has(entry)
}

// Replaces a file's waiting runs.
pub fn Waitlist.set(edit self, file: Str, version: Version, take entries: List<Entry>) {
  proved require every entry in entries { entry.file == file }

  claim every entry: Entry {
    @has(entry) == if entry.file == file { (old entries).has(entry) } else { (old self).has(entry) }
  }

  @files[file] = Listing { version, entries }
}

// Has the runs that lost their places wait, if their files still list them, and stops the wait of
// those that are now accepted.
pub fn Waitlist.revise(edit self, displaced: [Entry], book: Ledger) {
  for entry in displaced {
    if edit @files.get(entry.file) is some(listing) { listing.entries.push(entry) }
  }

  for _, edit listing in @files {
    listing.entries.retain(entry => not book.is_accepted(entry))
    listing.entries.sort_by(entry => entry.line)
  }
}

// Forgets the files that have no waiting runs, and returns whether there were any.
pub fn Waitlist.forget_empty(edit self) -> Bool {
  claim every entry: Entry { @has(entry) == (old self).has(entry) }
  claim result or identical(self, old self)

  if @files.all((_, listing) => not listing.entries.is_empty()) { return false }
  @files.retain((_, listing) => not listing.entries.is_empty())
  true
}

pub fn Waitlist.remove(edit self, file: Str) {
  claim every entry: Entry {
    @has(entry) == ((old self).has(entry) and entry.file != file)
  }

  _ = @files.swap_remove(file)
}

// The files that have waiting runs, or were read in this round.
pub fn Waitlist.file_names(self) -> List<Text> { @files.keys() }

pub fn Waitlist.entries_of(self, files: [Text]) -> List<Entry> {
  claim every entry: Entry { result.has(entry) == (@has(entry) and files.has(entry.file)) }

  var found = List<Entry>()
  for file in files {
    if @files.get(file) is some(listing) { found.extend(listing.entries) }
  }

  found
}

// Each waiting run, with the shallowest accepted run that it overlaps now.
pub fn Waitlist.overlaps(self, book: Ledger) -> List<Overlap> {
  claim every overlap in result { @has(overlap.refused) and book.is_first_in_the_way(overlap) }
  claim every entry: Entry {
    if @has(entry) and book.blocks(entry.run) { result.any(overlap => overlap.refused == entry) }
  }

  var found = List<Overlap>()
  for _, listing in @files {
    invariant every entry: Entry {
      if @has(entry) and book.blocks(entry.run) and not _rest.has(entry.file) {
        found.any(overlap => overlap.refused == entry)
      }
    }

    for refused in listing.entries {
      if book.in_the_way_of(refused.run) is some(earlier) {
        found.push(Overlap { refused, earlier })
      }
    }
  }

  found
}

// Accepts the runs that there's room for, and returns them. `is_current` says whether a file is
// still in the drop folder as that version. If it isn't, its runs stop waiting.
pub fn Waitlist.let_in(
  edit self,
  edit book: Ledger,
  is_current: fn(Str, Version) -> Bool,
) -> List<Entry> {
  // No run is pushed out, and none gets in but a waiting one whose file was found unchanged.
  claim every entry: Entry {
    book.has(entry) == ((old book).has(entry) or result.has(entry))
  }

  claim every entry in result {
    (old self).has(entry) and is_unchanged(entry.file, _, _) returned true
  }

  // Each other run goes on waiting, unless its file has changed.
  claim every entry: Entry {
    if (old self).has(entry) {
      result.has(entry) or @has(entry) or is_unchanged(entry.file, _, _) returned false
    }
  }

  // No run is left waiting if there's room for it.
  claim every entry: Entry {
    if @has(entry) { (old self).has(entry) and book.blocks(entry.run) }
  }

  files = @files_with_room(book)
  var got_in = List<Entry>()
  for at, file in files {
    invariant every entry: Entry {
      book.has(entry) == ((old book).has(entry) or got_in.has(entry))
    }

    invariant every entry in got_in {
      (old self).has(entry) and is_unchanged(entry.file, _, _) returned true
    }

    invariant every entry: Entry {
      if (old self).has(entry) {
        got_in.has(entry) or @has(entry) or is_unchanged(entry.file, _, _) returned false
      }
    }

    invariant every entry: Entry {
      if @has(entry) {
        (old self).has(entry) and (book.blocks(entry.run) or files[at..].has(entry.file))
      }
    }

    // An older file may have taken the room, which saves reading this one.
    if not has_room(@files[file].entries, book) { continue }
    Listing { version, entries } = @files.swap_remove(file) else panic("it was just looked at")
    if not is_unchanged(file, version, is_current) { continue }
    (accepted, left) = offer_each(entries, edit book)
    got_in.append(accepted)
    @set(file, version, left)
  }

  got_in
}

// Offers each run in turn, and returns those that are accepted and those that aren't.
fn offer_each(entries: [Entry], edit book: Ledger) -> (List<Entry>, List<Entry>) {
  claim every entry: Entry {
    book.has(entry) == ((old book).has(entry) or result.0.has(entry))
  }

  claim every entry: Entry {
    entries.has(entry) == (result.0.has(entry) or result.1.has(entry))
  }

  claim every entry in result.1 { book.blocks(entry.run) }

  var accepted = List<Entry>(), left = List<Entry>()
  for entry in entries {
    if book.offer(entry) is none { accepted.push(entry) } else { left.push(entry) }
  }

  (accepted, left)
}

// The files that have an accepted run which is waiting, unchanged, in another file.
pub fn Waitlist.originals(self, book: Ledger) -> Set<Text> {
  var files = Set<Text>()
  for file, listing in @files {
    for entry in listing.entries {
      if book.find(entry.run) is some(held) and held.file != file { _ = files.add(held.file) }
    }
  }

  files
}

// Has waiting runs take over the same runs from the files that have gone, and returns them. Each
// file that loses a run is added to `losers`. `is_current` is as for `let_in`.
pub fn Waitlist.take_over(
  edit self,
  edit book: Ledger,
  gone: Set<Text>,
  edit losers: Set<Text>,
  is_current: fn(Str, Version) -> Bool,
) -> List<Entry> {
  // The same runs stay accepted, and only a gone file loses one.
  claim every run: Run { book.has_anywhere(run) == (old book).has_anywhere(run) }
  claim every entry: Entry {
    if (old book).has(entry) and not book.has(entry) { gone.has(entry.file) }
  }

  // A run only takes over if it was waiting and its file was found unchanged, and it's returned.
  claim every entry: Entry {
    if book.has(entry) { (old book).has(entry) or result.has(entry) }
  }

  claim every entry in result {
    book.has(entry) and (old self).has(entry) and is_unchanged(entry.file, _, _) returned true
  }

  // Each other run goes on waiting, unless its file has changed.
  claim every entry: Entry {
    if (old self).has(entry) {
      book.has(entry) or @has(entry) or is_unchanged(entry.file, _, _) returned false
    }
  }

  // No run is left waiting if it could take over.
  claim every entry: Entry {
    if @has(entry) {
      (old self).has(entry) and (gone.has(entry.file) or not book.is_held_by(entry.run, gone))
    }
  }

  files = @oldest_first(@file_names())
  var taken = List<Entry>()
  for at, file in files {
    invariant every run: Run { book.has_anywhere(run) == (old book).has_anywhere(run) }
    invariant every entry: Entry {
      if (old book).has(entry) and not book.has(entry) { gone.has(entry.file) }
    }

    invariant every entry: Entry {
      if book.has(entry) { (old book).has(entry) or taken.has(entry) }
    }

    invariant every entry in taken {
      book.has(entry)
        and not gone.has(entry.file)
        and (old self).has(entry)
        and is_unchanged(entry.file, _, _) returned true
    }

    invariant every entry: Entry {
      if (old self).has(entry) {
        taken.has(entry) or @has(entry) or is_unchanged(entry.file, _, _) returned false
      }
    }

    invariant every entry: Entry {
      if @has(entry) {
        (old self).has(entry)
          and (gone.has(entry.file)
            or not book.is_held_by(entry.run, gone)
            or files[at..].has(entry.file))
      }
    }

    if gone.has(file) or not can_take_over(@files[file].entries, book, gone) { continue }
    Listing { version, entries } = @files.swap_remove(file) else panic("it was just looked at")
    if not is_unchanged(file, version, is_current) { continue }
    (takeovers, left) = take_over_each(entries, edit book, gone, edit losers)
    taken.append(takeovers)
    @set(file, version, left)
  }

  taken
}

// Has each run take over if it can, and returns those that do and those that don't.
fn take_over_each(
  entries: [Entry],
  edit book: Ledger,
  gone: Set<Text>,
  edit losers: Set<Text>,
) -> (List<Entry>, List<Entry>) {
  proved require every entry in entries { not gone.has(entry.file) }

  claim every run: Run { book.has_anywhere(run) == (old book).has_anywhere(run) }
  claim every entry: Entry {
    if (old book).has(entry) and not book.has(entry) { gone.has(entry.file) }
  }

  claim every entry: Entry {
    if book.has(entry) { (old book).has(entry) or result.0.has(entry) }
  }

  claim every entry in result.0 { book.has(entry) and entries.has(entry) }
  claim every entry in entries { result.0.has(entry) or result.1.has(entry) }

  claim every entry in result.1 { entries.has(entry) and not book.is_held_by(entry.run, gone) }

  var taken = List<Entry>(), left = List<Entry>()
  for entry in entries {
    if gone_holder(entry, book, gone) is some(from) {
      book.restate(entry)
      taken.push(entry)
      _ = losers.add(from)
    } else {
      left.push(entry)
    }
  }

  (taken, left)
}

fn can_take_over(entries: [Entry], book: Ledger, gone: Set<Text>) -> Bool {
  claim result or every entry in entries { not book.is_held_by(entry.run, gone) }

  entries.any(entry => gone_holder(entry, book, gone) is not none)
}

// The file that has this entry's run, if it's one that has gone.
fn gone_holder(entry: Entry, book: Ledger, gone: Set<Text>) -> Text? {
  claim (result is not none) == book.is_held_by(entry.run, gone)

  held = try book.find(entry.run)
  if gone.has(held.file) { held.file } else { none }
}

// The waiting order, which has nothing to do with when the files landed. Ties go by path.
fn Waitlist.oldest_first(self, files: [Text]) -> List<Text> {
  files.sorted_by(file => (@files[file].version.modified, file[..]))
}

fn Waitlist.files_with_room(self, book: Ledger) -> List<Text> {
  claim every entry: Entry {
    if @has(entry) { book.blocks(entry.run) or result.has(entry.file) }
  }

  var files = List<Text>()
  for file, listing in @files {
    invariant every name, other in @files {
      _rest.has(name) or files.has(name) or every entry in other.entries { book.blocks(entry.run) }
    }

    if has_room(listing.entries, book) { files.push(file) }
  }

  @oldest_first(files)
}

fn has_room(entries: [Entry], book: Ledger) -> Bool {
  entries.any(entry => book.has_room_for(entry.run))
}

// A claim can't speak of a callback's answers, so it speaks of this function's.
fn is_unchanged(file: Str, version: Version, is_current: fn(Str, Version) -> Bool) -> Bool {
  is_current(file, version)
}
