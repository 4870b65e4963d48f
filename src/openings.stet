// The two ways for a waiting run to get in: there's room for it in the ledger, or it's the heir to
// the same run in a file that has gone.
import ./holes { Entry }
import ./ledger { Ledger }
import ./runs { Run }

pub trait Opening {
  fits(self, entry: Entry) -> Bool

  // Takes a run if it fits, and returns whether it did.
  admit(edit self, entry: Entry) -> Bool

  // Whether all that has happened to it since `before` is that it has taken these runs.
  spec has_admitted(self, entries: [Entry], before: Self) -> Bool
}

Ledger is Opening {
  fn fits(self, entry: Entry) -> Bool { @has_room_for(entry.run) }
  fn admit(edit self, entry: Entry) -> Bool { @offer(entry) is none }

  spec fn has_admitted(self, entries: [Entry], before: Ledger) -> Bool {
    every entry: Entry { @has(entry) == (before.has(entry) or entries.has(entry)) }
  }
}

// Picks one heir for each run of the files that have gone. The ledger isn't changed, so that all
// the heirs can take over in one step.
pub type Heirs { book: read Ledger, gone: read Set<Text>, spoken_for: Set<Run> = Set() }

pub fn Heirs.new(book: Ledger, gone: Set<Text>) -> Heirs { Heirs { book, gone } }

pub Heirs is Opening {
  fn fits(self, entry: Entry) -> Bool {
    not @gone.has(entry.file)
      and @book.holder_among(entry.run, @gone) is not none
      and not @spoken_for.has(entry.run)
  }

  fn admit(edit self, entry: Entry) -> Bool { @fits(entry) and @spoken_for.add(entry.run) }

  spec fn has_admitted(self, entries: [Entry], before: Heirs) -> Bool {
    identical(@book, before.book)
      and identical(@gone, before.gone)
      and (every run: Run {
        @spoken_for.has(run) == (before.spoken_for.has(run) or entries.any(heir => heir.run == run))
      })
      and every heir in entries {
        before.fits(heir) and every other in entries { other.run != heir.run or other == heir }
      }
  }
}
