// The turns of a round's new runs, which go by the order that their files were read in, and then by
// line. Until the round is written out, a file may still withdraw the run that one of them was
// refused for, and they're then judged again in turn.
import ./holes { Entry }
import ./ledger { Ledger, Overlap }
import ./runs { Run }
import ./waitlist { Waitlist }

pub type Turns {
  accepted: Map<Run, Int> = Map(),  // by run alone, so that a turn outlasts a takeover
  refused: Map<Text, Map<Run, Int>> = Map(),
  corrected: Map<Run, Int> = Map(),  // the earliest turn that a copy of each can have
  next: Int = 0,
}

pub fn Turns.new() -> Turns { Turns {} }

// Whether a run, if it's accepted, was accepted in this round.
pub spec fn Turns.is_new(self, run: Run) -> Bool { @accepted.has(run) }

// Whether a run, if it's waiting, was refused in this round.
pub spec fn Turns.has_refused(self, entry: Entry) -> Bool {
  @refused.get(entry.file) is some(runs) and runs.has(entry.run)
}

// Gives turns to runs that have just been judged in this order.
pub fn Turns.of(entries: [Entry], book: Ledger) -> Turns {
  var turns = Turns { next: entries.size }
  for turn, entry in entries { turns.set(entry, turn, book) }
  turns
}

// The accepted runs that a new version of a file meets, noted before it's judged.
pub type Prior {
  listed: Set<Run>,        // those that it lists unchanged, whichever file they're from
  written_over: Set<Run>,  // those of its own that it has other rows over
}

pub fn Prior.of(entries: [Entry], book: Ledger) -> Prior {
  Prior {
    listed: Set.of(entries.filter_map(entry => book.find(entry.run)?.run)),
    written_over: book.own_runs_under(entries),
  }
}

// Gives turns to the new runs of a file that has just been judged. One that the file's last version
// had refused keeps its turn.
pub fn Turns.add_file(edit self, file: Str, entries: [Entry], prior: Prior, book: Ledger) {
  earlier = @refused.swap_remove(file) else Map()
  for entry in entries {
    if prior.listed.has(entry.run) and book.is_accepted(entry) { continue }
    @set(entry, earlier.get(entry.run) else @next, book)
    @next += 1
  }

  @add_corrections(prior.written_over, book)
}

// Notes that the latest file has rows over these runs of its own. If it has dropped one that was in
// the tables, a copy of that run isn't new, and goes behind the correction. Otherwise making a
// backup just before mending a typo would keep the typo.
fn Turns.add_corrections(edit self, runs: Set<Run>, book: Ledger) {
  for run in runs {
    if book.find(run) is none and not @accepted.has(run) { @corrected[run] = @next }
  }

  @next += 1
}

fn Turns.set(edit self, entry: Entry, turn: Int, book: Ledger) {
  if book.is_accepted(entry) {
    @accepted[entry.run] = turn
  } else {
    _ = @refused.get_or_insert(entry.file, Map()).get_or_insert(entry.run, turn)
  }
}

// Where a run comes when the round is judged again. The copies of a corrected run have all been put
// back to the same turn, so they go by the turns that they first had.
data Rank { turn: Int, first_turn: Int }
Rank is Ordered

fn Turns.rank_of_refused(self, entry: Entry) -> Rank? {
  first_turn = try (try @refused.get(entry.file)).get(entry.run)
  Rank { turn: max(first_turn, @corrected.get(entry.run) else first_turn), first_turn }
}

// Whether a run was refused for one that's still accepted, and that didn't land after it.
pub fn Turns.is_fair(self, overlap: Overlap, book: Ledger) -> Bool {
  if not book.is_accepted(overlap.earlier) { return false }
  winner = @accepted.get(overlap.earlier.run) else return true
  loser = @rank_of_refused(overlap.refused) else return true
  winner <= loser.turn
}

data Queued { rank: Rank, entry: Entry }

// The new runs that are accepted or waiting, in turn.
pub fn Turns.queue(self, book: Ledger, waiting: Waitlist) -> List<Entry> {
  claim every entry in result {
    (book.has(entry) and @is_new(entry.run)) or waiting.has(entry)
  }

  claim every entry: Entry {
    if waiting.has(entry) and @has_refused(entry) { result.has(entry) }
  }

  var found = List<Queued>()
  for run, turn in @accepted {
    invariant every queued in found { book.has(queued.entry) and @is_new(queued.entry.run) }

    if book.find(run) is some(entry) {
      found.push(Queued { rank: Rank { turn, first_turn: turn }, entry })
    }
  }

  refused = waiting.entries_of(@refused.keys())
  for at, entry in refused {
    invariant every queued in found {
      (book.has(queued.entry) and @is_new(queued.entry.run)) or waiting.has(queued.entry)
    }

    invariant every done in refused[..at] {
      if @has_refused(done) { found.any(queued => queued.entry == done) }
    }

    if @rank_of_refused(entry) is some(rank) { found.push(Queued { rank, entry }) }
  }

  found.sort_by(queued => (queued.rank, queued.entry.line))
  found.map(queued => queued.entry)
}
