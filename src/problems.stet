// What needs fixing now, and the CSV file that lists it.
import csv
import ./holes { Entry, Hole }
import ./ledger { Ledger }
import ./refusals { Refusal }
import ./tablet

pub type Problem = refused(Refusal) | gap(above: Entry, below: Entry) | excess(Entry)

// A hole's gaps and excesses that aren't excused, from the top down.
fn in_hole(hole: Hole) -> List<Problem> {
  var found = List<Problem>()
  for at, entry in hole.entries {
    if at > 0 and has_gap(hole.entries[at - 1], entry) {
      found.push(:gap(hole.entries[at - 1], entry))
    }

    if has_excess(entry) { found.push(:excess(entry)) }
  }

  found
}

fn has_gap(above: Entry, below: Entry) -> Bool {
  gap = below.run.depths.top - above.run.depths.bottom
  gap > 0 and below.uncored != gap
}

fn has_excess(entry: Entry) -> Bool {
  excess = entry.run.recovered - entry.run.depths.length()
  excess > 0 and entry.excess != excess
}

// The refusals that still stand, and every hole's gaps and excesses, in the list's order.
pub fn list(book: Ledger, take standing: List<Refusal>) -> List<Problem> {
  var found = List<Problem>()
  for refusal in take standing { found.push(:refused(refusal)) }
  for _, hole in book.holes { found.append(in_hole(hole)) }
  found.sort_by(problem => (problem.file(), problem.line() else 0, problem is :excess(_)))
  found
}

fn Problem.file(self) -> Str {
  match self {
    :refused(refusal) => refusal.file()
    :gap(_, entry) | :excess(entry) => entry.file
  }
}

fn Problem.line(self) -> Size? {
  match self {
    :refused(refusal) => refusal.line()
    :gap(_, entry) | :excess(entry) => entry.line
  }
}

// The hole that a problem names, as the ledger spells it.
pub fn Problem.hole(self) -> Text? {
  match self {
    :refused(:bad_file(_, _)) => none
    :refused(:bad_row(_, row)) => tablet.hole_name(row.hole)
    :refused(:overlap(overlap)) => overlap.refused.run.hole
    :gap(_, entry) | :excess(entry) => entry.run.hole
  }
}

fn Problem.kind(self) -> Str {
  match self {
    :refused(:bad_file(_, _)) => "file"
    :refused(:bad_row(_, _)) => "row"
    :refused(:overlap(_)) => "overlap"
    :gap(_, _) => "gap"
    :excess(_) => "excess"
  }
}

const header: List<Text> = [
  "kind", "file", "line", "hole", "from_mm", "to_mm", "reason",
  "other_from_mm", "other_to_mm", "other_file", "other_line",
]

// The cells that follow the kind.
fn Problem.cells(self) -> List<Text> {
  match self {
    :refused(refusal) => refusal.cells()
    :gap(above, below) => [
      below.file,
      "{below.line}",
      below.run.hole,
      "{above.run.depths.bottom}",
      "{below.run.depths.top}",
      "no run covers these depths",
      "{above.run.depths.top}",
      "{above.run.depths.bottom}",
      above.file,
      "{above.line}",
    ]
    :excess(Entry { run, file, line, .. }) => [
      file,
      "{line}",
      run.hole,
      "{run.depths.top}",
      "{run.depths.bottom}",
      "more was recovered than was drilled",
      "",
      "",
      "",
      "",
    ]
  }
}

pub fn render(listed: [Problem]) -> Text {
  var table = csv.Writer.for_people(',', line_ending: :lf)
  table.write_row(header)
  for problem in listed {
    table.write_cell(problem.kind())
    for cell in problem.cells() { table.write_cell(cell) }
    table.end_row()
  }

  "\u{feff}{table.take_text()}"
}
