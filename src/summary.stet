// The summary of the holes, as a CSV file for a spreadsheet.
import csv
import ./figures { Figures, percent }
import ./holes { Entry }
import ./ledger { Ledger }
import ./problems { Problem }

const header: List<Text> = [
  "hole", "runs", "from_mm", "to_mm", "drilled_mm", "recovery_pct", "rqd_pct", "problems",
]

// A row for each hole that has runs, in order of name.
pub fn render(book: Ledger, listed: [Problem]) -> Text {
  counts = count_by_hole(listed)
  var table = csv.Writer.for_people(',', line_ending: :lf)
  table.write_row(header)
  for name in names_with_runs(book) {
    table.write_row(cells(name, book.holes[name].entries, counts.get(name) else 0))
  }

  "\u{feff}{table.take_text()}"
}

fn names_with_runs(book: Ledger) -> List<Text> {
  book.holes.keys().filter(name => not book.holes[name].entries.is_empty()).sorted()
}

fn count_by_hole(listed: [Problem]) -> Map<Text, Int> {
  var counts = Map<Text, Int>()
  for problem in listed {
    if problem.hole() is some(name) { counts.increment(name) }
  }

  counts
}

fn cells(name: Str, entries: [Entry], problem_count: Int) -> List<Text> {
  require not entries.is_empty()

  var total = Figures.of(entries[0].run)
  for entry in entries[1..] { total = total.plus(Figures.of(entry.run)) }
  [
    name,
    "{entries.size}",
    "{entries[0].run.depths.top}",
    "{entries[entries.size - 1].run.depths.bottom}",
    "{total.drilled}",
    percent(total.recovery()),
    percent(total.quality()),
    "{problem_count}",
  ]
}
