// What needs fixing now, and the CSV file that lists it.
import csv
import ./holes { Entry, Hole }
import ./ledger { Ledger }

pub type Problem = gap(above: Entry, below: Entry) | excess(Entry)

// A hole's gaps and excesses, from the top down.
fn in_hole(hole: Hole) -> List<Problem> {
  var found = List<Problem>()
  for at, entry in hole.entries {
    if at > 0 and has_gap(hole.entries[at - 1], entry) {
      found.push(:gap(hole.entries[at - 1], entry))
    }

    if has_excess(entry) { found.push(:excess(entry)) }
  }

  found
}

fn has_gap(above: Entry, below: Entry) -> Bool { below.run.depths.top > above.run.depths.bottom }

fn has_excess(entry: Entry) -> Bool { entry.run.recovered > entry.run.depths.length() }

// Every problem, in the list's order.
pub fn list(book: Ledger) -> List<Problem> {
  var found = List<Problem>()
  for _, hole in book.holes { found.append(in_hole(hole)) }
  found.sort_by(problem => (problem.file(), problem.line(), problem is :excess(_)))
  found
}

fn Problem.file(self) -> Str {
  match self {
    :gap(_, entry) | :excess(entry) => entry.file
  }
}

fn Problem.line(self) -> Size {
  match self {
    :gap(_, entry) | :excess(entry) => entry.line
  }
}

// The hole that a problem names.
pub fn Problem.hole(self) -> Text? {
  match self {
    :gap(_, entry) | :excess(entry) => entry.run.hole
  }
}

const header: List<Text> = [
  "kind", "file", "line", "hole", "from_mm", "to_mm", "reason",
  "other_from_mm", "other_to_mm", "other_file", "other_line",
]

fn Problem.cells(self) -> List<Text> {
  match self {
    :gap(above, below) => [
      "gap",
      below.file,
      "{below.line}",
      below.run.hole,
      "{above.run.depths.bottom}",
      "{below.run.depths.top}",
      "no run covers these depths",
      "{above.run.depths.top}",
      "{above.run.depths.bottom}",
      above.file,
      "{above.line}",
    ]
    :excess(Entry { run, file, line }) => [
      "excess",
      file,
      "{line}",
      run.hole,
      "{run.depths.top}",
      "{run.depths.bottom}",
      "more was recovered than was drilled",
      "",
      "",
      "",
      "",
    ]
  }
}

pub fn render(listed: [Problem]) -> Text {
  var table = csv.Writer.for_people(',', line_ending: :lf)
  table.write_row(header)
  for problem in listed { table.write_row(problem.cells()) }
  "\u{feff}{table.take_text()}"
}
