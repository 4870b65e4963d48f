// The summary of the holes, as a CSV file for a spreadsheet.
import ./figures { Figures, are_in_bounds, counted, is_percentage, is_total, percent }
import ./holes { Entry }
import ./ledger { Ledger }
import ./problems { Problem }
import ./spreadsheet

const header: List<Text> = [
  "hole", "runs", "from_mm", "to_mm", "drilled_mm", "recovery_pct", "rqd_pct", "problems",
]

// A row for each hole that has runs, in order of name.
pub fn render(book: Ledger, listed: [Problem]) -> Text {
  counts = count_by_hole(listed)
  var table = spreadsheet.writer()
  table.write_row(header)
  for name in names_with_runs(book) {
    table.write_row(cells(name, book.holes[name].entries, counts.get(name) else 0))
  }

  spreadsheet.with_mark(table.take_text())
}

fn names_with_runs(book: Ledger) -> List<Text> {
  claim result.is_sorted()
  claim every name: Text {
    result.count_of(name) == Int(book.holes.get(name) is some(hole) and hole.entries.size > 0)
  }

  var names = List<Text>()
  for name, hole in book.holes {
    invariant every other: Text {
      has_runs = book.holes.get(other) is some(done) and done.entries.size > 0
      names.count_of(other) == Int(has_runs and not _rest.has(other))
    }

    if not hole.entries.is_empty() { names.push(name) }
  }

  names.sorted()
}

fn count_by_hole(listed: [Problem]) -> Map<Text, Int> {
  claim every name: Text {
    (result.get(name) else 0) == listed.count(problem => problem.hole() == name)
  }

  var counts = Map<Text, Int>()
  for problem in listed {
    if problem.hole() is some(name) { counts.increment(name) }
  }

  counts
}

fn cells(name: Str, entries: [Entry], problem_count: Int) -> List<Text> {
  require not entries.is_empty()

  spec drilled = entries.sum(entry => entry.run.depths.bottom - entry.run.depths.top)
  spec recovered = entries.sum(entry => counted(entry.run.recovered, entry.run))
  spec sound = entries.sum(entry => counted(entry.run.sound, entry.run))
  claim result.size == 8
    and result[0] == name
    and parsed_int(result[1]) == entries.size
    and parsed_int(result[2]) == entries[0].run.depths.top
    and parsed_int(result[3]) == entries[entries.size - 1].run.depths.bottom
    and parsed_int(result[4]) == drilled
    and is_percentage(result[5], recovered, drilled)
    and is_percentage(result[6], sound, drilled)
    and parsed_int(result[7]) == problem_count

  claim are_in_bounds(result[5], result[6])

  var total = Figures.of(entries[0].run)
  for at in 1..entries.size {
    invariant is_total(total, entries[..at])

    total = total.plus(Figures.of(entries[at].run))
  }

  [
    name,
    "{entries.size}",
    "{entries[0].run.depths.top}",
    "{entries[entries.size - 1].run.depths.bottom}",
    "{total.drilled}",
    percent(total.recovery()),
    percent(total.quality()),
    "{problem_count}",
  ]
}
