// The runs that the tables had after the last round. Comparing the ledger with these finds each run
// that has left, however it went.
import ./holes { Entry, Hole }
import ./ledger { Ledger }

pub type Published { holes: Map<Text, Hole> = Map() }
  claim every name, hole in @holes {
    every entry in hole.entries { entry.run.hole == name }
  }

pub fn Published.new() -> Published { Published {} }
pub fn Published.of(book: Ledger) -> Published { Published { holes: book.holes } }

pub spec fn Published.has(self, entry: Entry) -> Bool {
  @holes.get(entry.run.hole) is some(hole) and hole.entries.has(entry)
}

// Brings these holes up to date, and returns the runs that they no longer have, under any file or
// line.
pub fn Published.update(edit self, book: Ledger, names: Set<Text>) -> List<Entry> {
  claim every entry: Entry {
    @has(entry) == if names.has(entry.run.hole) { book.has(entry) } else { (old self).has(entry) }
  }

  claim every entry: Entry {
    result.has(entry)
      == ((old self).has(entry) and names.has(entry.run.hole) and not book.is_taken(entry.run))
  }

  var withdrawn = List<Entry>()
  for name in names {
    if @holes.get(name) is some(hole) {
      withdrawn.append(hole.entries.filter(entry => book.find(entry.run) is none))
    }

    @holes[name] = book.holes[name]
  }

  withdrawn
}
