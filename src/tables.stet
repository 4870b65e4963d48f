// A hole's running table, as a CSV file for a spreadsheet.
import csv
import ./figures { Figures, percent }
import ./holes { Hole }

const header: List<Text> = [
  "from_mm", "to_mm", "recovered_mm", "sound_mm", "recovery_pct", "rqd_pct",
  "hole_recovery_pct", "hole_rqd_pct", "file", "line",
]

// Percent-encoding gives each hole a name of its own, even one that has a slash.
pub fn file_name(hole: Str) -> Text { "{hole.percent_encode()}.csv" }

// A row for each run, with its own figures and those of the hole down to it.
pub fn render(hole: Hole) -> Text {
  var table = csv.Writer.for_people(',', line_ending: :lf)
  table.write_row(header)
  var above: Figures? = none
  for entry in hole.entries {
    run = entry.run
    own = Figures.of(run)
    so_far = if above is some(total) { total.plus(own) } else { own }
    above = so_far
    table.write_row([
      "{run.depths.top}",
      "{run.depths.bottom}",
      "{run.recovered}",
      "{run.sound}",
      percent(own.recovery()),
      percent(own.quality()),
      percent(so_far.recovery()),
      percent(so_far.quality()),
      entry.file,
      "{entry.line}",
    ])
  }

  "\u{feff}{table.take_text()}"  // Without this mark, Excel garbles accented letters.
}
