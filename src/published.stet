// The runs that the tables had after the last round. Comparing the ledger with these finds each run
// that has left, however it went.
import ./holes { Entry, Hole }
import ./ledger { Ledger }

pub type Published { holes: Map<Text, Hole> = Map() }
  claim every name, hole in @holes {
    every entry in hole.entries { entry.run.hole == name }
  }

pub fn Published.new() -> Published { Published {} }

pub fn Published.of(book: Ledger) -> Published {
  claim result.matches(book)

  Published { holes: book.holes }
}

pub spec fn Published.has(self, entry: Entry) -> Bool {
  @holes.get(entry.run.hole) is some(hole) and hole.entries.has(entry)
}

pub spec fn Published.matches(self, book: Ledger) -> Bool {
  every entry: Entry { @has(entry) == book.has(entry) }
}

// Whether one of these holes had a run that's no longer accepted, under any file or line.
pub spec fn Published.loses(self, entry: Entry, book: Ledger, names: Set<Text>) -> Bool {
  @has(entry) and names.has(entry.run.hole) and not book.has_anywhere(entry.run)
}

// Brings these holes up to date, and returns the runs that they lose.
pub fn Published.update(edit self, book: Ledger, names: Set<Text>) -> List<Entry> {
  claim every entry: Entry {
    @has(entry) == if names.has(entry.run.hole) { book.has(entry) } else { (old self).has(entry) }
  }

  claim every entry: Entry { result.has(entry) == (old self).loses(entry, book, names) }

  var withdrawn = List<Entry>()
  for name in names {
    invariant every entry: Entry {
      is_done = names.has(entry.run.hole) and not _rest.has(entry.run.hole)
      @has(entry) == (if is_done { book.has(entry) } else { (old self).has(entry) })
        and withdrawn.has(entry)
          == ((old self).has(entry) and is_done and not book.has_anywhere(entry.run))
    }

    if @holes.get(name) is some(hole) {
      withdrawn.append(hole.entries.filter(entry => not book.is_accepted_anywhere(entry.run)))
    }

    @holes[name] = book.holes[name]
  }

  withdrawn
}
