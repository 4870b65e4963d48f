// What needs fixing now, and the CSV file that lists it.
import ./details { Column, Details }
import ./holes { Entry, Hole }
import ./ledger { Ledger }
import ./refusals { Refusal }
import ./runs { Interval }
import ./spreadsheet
import ./tablet

pub type Problem = refused(Refusal) | gap(above: Entry, below: Entry) | excess(Entry)

// Whether two runs are neighbours in a hole, with some depths between them.
spec fn is_gap(hole: Hole, above: Entry, below: Entry) -> Bool {
  any at in 1..hole.entries.size {
    hole.entries[at - 1] == above
      and hole.entries[at] == below
      and above.run.depths.bottom < below.run.depths.top
  }
}

// Whether this is one of a hole's gaps or excesses, and isn't excused.
spec fn Problem.stands_in(self, hole: Hole) -> Bool {
  match self {
    :refused(_) => false
    :gap(above, below) => is_gap(hole, above, below)
      and not (below.uncored is some(length)
        and above.run.depths.bottom + length == below.run.depths.top)
    :excess(entry) => {
      Interval { top, bottom } = entry.run.depths
      hole.entries.has(entry)
        and top + entry.run.recovered > bottom
        and not (entry.excess is some(extra) and top + entry.run.recovered == bottom + extra)
    }
  }
}

// A hole's gaps and excesses that aren't excused, from the top down.
fn in_hole(hole: Hole) -> List<Problem> {
  claim every problem: Problem { result.count_of(problem) == Int(problem.stands_in(hole)) }

  var found = List<Problem>()
  for at, entry in hole.entries {
    invariant every problem: Problem {
      is_done = problem is :gap(_, done) | :excess(done) and hole.entries[..at].has(done)
      found.count_of(problem) == Int(problem.stands_in(hole) and is_done)
    }

    if at > 0 and has_gap(hole.entries[at - 1], entry) {
      found.push(:gap(hole.entries[at - 1], entry))
    }

    if has_excess(entry) { found.push(:excess(entry)) }
  }

  found
}

// No millimetre from a hole's first run to its last goes unnoticed, or is reported missing though
// it was logged.
pub proof fn depth_is_accounted_for(hole: Hole, depth: Int) {
  require hole.entries.size > 0
  require hole.entries[0].run.depths.top
    <= depth
    < hole.entries[hole.entries.size - 1].run.depths.bottom

  spec is_logged = hole.entries.any(entry => entry.run.depths.covers(depth))
  spec is_excused = hole.entries.any(entry => is_uncored(depth, entry, hole))
  spec is_listed = in_hole(hole).any(problem => problem.leaves_out(depth))
  claim Int(is_logged) + Int(is_excused) + Int(is_listed) == 1
  claim every one in in_hole(hole) {
    every other in in_hole(hole) {
      if one.leaves_out(depth) and other.leaves_out(depth) { one == other }
    }
  }

  at = hole.entries.partition_point(entry => entry.run.depths.bottom <= depth)
  if not hole.entries[at].run.depths.covers(depth) {
    prove is_gap(hole, hole.entries[at - 1], hole.entries[at])
    gap: Problem = :gap(hole.entries[at - 1], hole.entries[at])
    prove in_hole(hole).has(gap) == gap.stands_in(hole)
  }
}

spec fn Problem.leaves_out(self, depth: Int) -> Bool {
  self is :gap(above, below) and above.run.depths.bottom <= depth < below.run.depths.top
}

// Whether a depth is in the ground above a run that its row says, to the millimetre, wasn't cored.
spec fn is_uncored(depth: Int, below: Entry, hole: Hole) -> Bool {
  top = below.run.depths.top
  below.uncored is some(length)
    and top - length <= depth < top
    and hole.entries.any(
      above => is_gap(hole, above, below) and above.run.depths.bottom == top - length
    )
}

fn has_gap(above: Entry, below: Entry) -> Bool {
  gap = below.run.depths.top - above.run.depths.bottom
  gap > 0 and below.uncored != gap
}

fn has_excess(entry: Entry) -> Bool {
  excess = entry.run.recovered - entry.run.depths.length()
  excess > 0 and entry.excess != excess
}

spec fn Problem.stands(self, book: Ledger) -> Bool {
  self is :gap(_, entry) | :excess(entry)
    and book.holes.get(entry.run.hole) is some(hole)
    and @stands_in(hole)
}

fn in_ledger(book: Ledger) -> List<Problem> {
  claim every problem: Problem { result.count_of(problem) == Int(problem.stands(book)) }

  var found = List<Problem>()
  for _, hole in book.holes {
    invariant every problem: Problem {
      is_done = problem is :gap(_, entry) | :excess(entry) and not _rest.has(entry.run.hole)
      found.count_of(problem) == Int(problem.stands(book) and is_done)
    }

    found.append(in_hole(hole))
  }

  found
}

// The refusals that still stand, and every hole's gaps and excesses, in the list's order.
pub fn list(book: Ledger, take standing: List<Refusal>) -> List<Problem> {
  claim every refusal: Refusal {
    result.count_of(:refused(refusal)) == (old standing).count_of(refusal)
  }

  claim every problem: Problem {
    if problem is not :refused(_) { result.count_of(problem) == Int(problem.stands(book)) }
  }

  var found = in_ledger(book)
  for refusal in take standing { found.push(:refused(refusal)) }
  found.sort_by(problem => (problem.file(), problem.line() else 0, problem is :excess(_)))
  found
}

fn Problem.file(self) -> Str {
  match self {
    :refused(refusal) => refusal.file()
    :gap(_, entry) | :excess(entry) => entry.file
  }
}

fn Problem.line(self) -> Size? {
  match self {
    :refused(refusal) => refusal.line()
    :gap(_, entry) | :excess(entry) => entry.line
  }
}

// The hole that a problem names, as the ledger spells it.
pub fn Problem.hole(self) -> Text? {
  match self {
    :refused(:bad_file(_, _)) => none
    :refused(:bad_row(_, row)) => tablet.hole_name(row.hole)
    :refused(:overlap(overlap)) => overlap.refused.run.hole
    :gap(_, entry) | :excess(entry) => entry.run.hole
  }
}

fn Problem.kind(self) -> Str {
  match self {
    :refused(:bad_file(_, _)) => "file"
    :refused(:bad_row(_, _)) => "row"
    :refused(:overlap(_)) => "overlap"
    :gap(_, _) => "gap"
    :excess(_) => "excess"
  }
}

fn Problem.details(self) -> Details {
  match self {
    :refused(refusal) => refusal.details()
    :gap(above, below) => Details {
      ..Details.of_run(below, "no run covers these depths"),
      top: :number(above.run.depths.bottom),
      bottom: :number(below.run.depths.top),
      other: above,
    }
    :excess(entry) => Details.of_run(entry, "more was recovered than was drilled")
  }
}

pub fn render(listed: [Problem]) -> Text {
  var table = spreadsheet.writer()
  table.write_row(["kind"] + Column.all.map(column => copy column.in_list))
  for problem in listed {
    table.write_cell(problem.kind())
    problem.details().write_cells(edit table)
    table.end_row()
  }

  spreadsheet.with_mark(table.take_text())
}
