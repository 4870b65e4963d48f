// What a round has done so far, which hasn't been written out yet.
import ./holes { Entry }
import ./ledger { Ledger, Overlap }
import ./refusals { Refusal }
import ./tablet { BadRow }

pub data Outcome {
  // The files to report as taken in. Each had a new version judged, or had a run change since.
  taken_in: List<Text> = [],
  holes: Set<Text> = Set(),  // the holes whose runs may have changed
  refused: List<Refusal> = [],
  got_in: List<Entry> = [],  // the waiting runs that were accepted
}

// Whether writing this out shows all that has changed from one ledger to the other.
pub spec fn Outcome.covers(self, before: Ledger, after: Ledger) -> Bool {
  every entry: Entry {
    if before.has(entry) != after.has(entry) { @holes.has(entry.run.hole) }
  }
}

// Whether this still has the tables, the bad rows and the bad files of an earlier outcome written.
pub spec fn Outcome.extends(self, earlier: Outcome) -> Bool {
  @holes.has_all(earlier.holes)
    and (earlier.taken_in.size == 0 or @taken_in.size > 0)
    and every refusal in earlier.refused { refusal is :overlap(_) or @refused.has(refusal) }
}

// Whether a run is among the refusals, with an accepted run that it really overlaps.
pub spec fn Outcome.refuses(self, entry: Entry, book: Ledger) -> Bool {
  @refused.any(
    refusal => refusal is :overlap(overlap) and overlap.refused == entry and book.bears_out(overlap)
  )
}

pub fn Outcome.of_got_in(take got_in: List<Entry>) -> Outcome {
  Outcome { holes: Set.of(got_in.map(entry => entry.run.hole)), got_in }
}

// Whether there's nothing to write out. If there's anything at all, the ledger is saved.
pub fn Outcome.is_empty(self) -> Bool {
  @taken_in.is_empty() and @holes.is_empty() and @refused.is_empty() and @got_in.is_empty()
}

// The files whose runs got another file's refused.
pub fn Outcome.files_in_the_way(self) -> Set<Text> {
  var files = Set<Text>()
  for refusal in @refused {
    :overlap(Overlap { refused, earlier }) = refusal else continue
    if earlier.file != refused.file { _ = files.add(earlier.file) }
  }

  files
}

// Adds a file whose new version has been judged.
pub fn Outcome.add_judged(edit self, file: Str, bad_rows: [BadRow], overlaps: [Overlap]) {
  claim identical(@holes, old @holes) and @taken_in == old @taken_in + [file]
  claim (old @refused).is_prefix_of(@refused)
  claim every row in bad_rows { @refused.has(:bad_row(file, row)) }
  claim every overlap in overlaps { @refused.has(:overlap(overlap)) }

  @taken_in.push(file)
  for row in bad_rows { @refused.push(:bad_row(file, row)) }
  for overlap in overlaps { @refused.push(:overlap(overlap)) }
}

// Adds a run that has changed with no new version of its file: it has been given its excuses, or a
// different verdict.
pub fn Outcome.add_changed(edit self, entry: Entry) {
  @taken_in.push(entry.file)
  _ = @holes.add(entry.run.hole)
}

// Adds what some more files did. If one was taken in again, only its new refusals count.
pub fn Outcome.merge(edit self, later: Outcome) {
  claim @taken_in == old @taken_in + later.taken_in and @got_in == old @got_in + later.got_in
  claim @holes.has_all(old @holes) and @holes.has_all(later.holes)
  claim every refusal: Refusal {
    is_kept = (old @refused).has(refusal) and not later.taken_in.has(refusal.file())
    @refused.has(refusal) == (is_kept or later.refused.has(refusal))
  }

  taken_in_again = Set.of(later.taken_in)
  @refused.retain(refusal => not taken_in_again.has(refusal.file()))
  @refused.extend(later.refused)
  @taken_in.extend(later.taken_in)
  @got_in.extend(later.got_in)
  @holes.add_all(later.holes)
}

// Replaces the verdicts on the runs that were judged again, or that have taken over.
pub fn Outcome.revise(
  edit self,
  judged: Set<Entry>,
  changed: [Entry],
  overlaps: [Overlap],
  book: Ledger,
) {
  claim @extends(old self)
  claim every entry in changed { @holes.has(entry.run.hole) and @taken_in.size > 0 }
  claim every overlap in overlaps { @refused.has(:overlap(overlap)) }
  claim every refusal in @refused {
    if refusal is :overlap(overlap) { overlaps.has(overlap) or not judged.has(overlap.refused) }
  }

  @refused.retain(refusal => {
    :overlap(overlap) = refusal else return true
    not judged.has(overlap.refused) and not book.is_accepted(overlap.refused)
  })

  for overlap in overlaps { @refused.push(:overlap(overlap)) }
  if changed.is_empty() { return }
  @got_in.retain(entry => not judged.has(entry) or book.is_accepted(entry))
  for entry in changed { @add_changed(entry) }
}
