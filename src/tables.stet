// A hole's running table, as a CSV file for a spreadsheet.
import csv
import ./figures { Figures, are_in_bounds, counted, is_percentage, is_total, percent }
import ./holes { Entry, Hole }
import ./spreadsheet

const header: List<Text> = [
  "from_mm", "to_mm", "recovered_mm", "sound_mm", "recovery_pct", "rqd_pct",
  "hole_recovery_pct", "hole_rqd_pct", "file", "line",
]

// Percent-encoding gives each hole a name of its own, even one that has a slash.
pub fn file_name(hole: Str) -> Text { "{hole.percent_encode()}.csv" }

// Whether a row has the right cell under each heading, given the hole's totals down to it.
spec fn is_row(cells: [Text], entry: Entry, so_far: Figures) -> Bool {
  run = entry.run
  length = run.depths.bottom - run.depths.top
  cells.size == 10
    and parsed_int(cells[0]) == run.depths.top
    and parsed_int(cells[1]) == run.depths.bottom
    and parsed_int(cells[2]) == run.recovered
    and parsed_int(cells[3]) == run.sound
    and is_percentage(cells[4], counted(run.recovered, run), length)
    and is_percentage(cells[5], counted(run.sound, run), length)
    and is_percentage(cells[6], so_far.recovered, so_far.drilled)
    and is_percentage(cells[7], so_far.sound, so_far.drilled)
    and cells[8] == entry.file
    and parsed_int(cells[9]) == entry.line
}

// A row for each run, with its own figures and those of the hole down to it.
pub fn render(hole: Hole) -> Text {
  claim write_run.calls.size == hole.entries.size
  claim before write_run(_, entry, so_far) {
    done = write_run.calls.size
    done < hole.entries.size
      and entry == hole.entries[done]
      and is_total(so_far, hole.entries[..done + 1])
  }

  claim csv.Writer.write_row.calls.size == 1 + hole.entries.size
  claim csv.Writer.take_text.calls.size == 1
  claim before csv.Writer.take_text(_) { write_run.calls.size == hole.entries.size }
  claim any csv.Writer.take_text(_) returned text { result == "\u{feff}{text}" }

  var table = spreadsheet.writer()
  table.write_row(header)
  var above: Figures? = none
  for at, entry in hole.entries {
    invariant if above is some(total) { is_total(total, hole.entries[..at]) } else { at == 0 }

    own = Figures.of(entry.run)
    so_far = if above is some(total) { total.plus(own) } else { own }
    above = so_far
    write_run(edit table, entry, so_far)
  }

  spreadsheet.with_mark(table.take_text())
}

fn write_run(edit table: csv.Writer, entry: Entry, so_far: Figures) {
  claim csv.Writer.write_row.calls.size == 1
  claim before csv.Writer.write_row(_, cells) { is_row(cells, entry, so_far) }
  claim before csv.Writer.write_row(_, cells) {
    cells.size == 10 and are_in_bounds(cells[4], cells[5]) and are_in_bounds(cells[6], cells[7])
  }

  run = entry.run
  own = Figures.of(run)
  table.write_row([
    "{run.depths.top}",
    "{run.depths.bottom}",
    "{run.recovered}",
    "{run.sound}",
    percent(own.recovery()),
    percent(own.quality()),
    percent(so_far.recovery()),
    percent(so_far.quality()),
    entry.file,
    "{entry.line}",
  ])
}
