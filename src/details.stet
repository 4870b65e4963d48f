// The columns that the log of refusals and the list of problems share.
import csv
import ./holes { Entry }

// Each is also a field of a refusal's line on standard error, under its heading in the log.
pub table Column | in_log: LogLine    | in_list: Str {
  file           | "file"             | "file"
  line           | "line"             | "line"
  hole           | "hole"             | "hole"
  top            | "from_mm"          | "from_mm"
  bottom         | "to_mm"            | "to_mm"
  reason         | "reason"           | "reason"
  other_top      | "overlaps_from_mm" | "other_from_mm"
  other_bottom   | "overlaps_to_mm"   | "other_to_mm"
  other_file     | "overlaps_file"    | "other_file"
  other_line     | "overlaps_line"    | "other_line"
}

pub type Value = text(Str) | number(Int)

// What's wrong, and where. A bad row's depths are text, as they were typed.
pub data Details {
  file: Str,
  line: Size? = none,
  hole: Str? = none,
  top: Value? = none,
  bottom: Value? = none,
  reason: Text,
  other: read Entry? = none,  // the run that's overlapped, or that's above a gap
}

pub fn Details.of_run(entry: Entry, take reason: Text) -> Details {
  Details {
    file: entry.file,
    line: entry.line,
    hole: entry.run.hole,
    top: :number(entry.run.depths.top),
    bottom: :number(entry.run.depths.bottom),
    reason,
  }
}

// Returns none if the column is blank.
pub fn Details.get(self, column: Column) -> Value? {
  match column {
    :file => :text(@file)
    :line => :number(try @line)
    :hole => :text(try @hole)
    :top => @top
    :bottom => @bottom
    :reason => :text(@reason)
    :other_top => :number((try @other).run.depths.top)
    :other_bottom => :number((try @other).run.depths.bottom)
    :other_file => :text((try @other).file)
    :other_line => :number((try @other).line)
  }
}

// Adds a cell for each column to the row that's being written.
pub fn Details.write_cells(self, edit table: csv.Writer) {
  for column in Column.all {
    match @get(column) {
      some(:text(text)) => table.write_cell(text)
      some(:number(number)) => table.write_cell("{number}")
      none => table.write_cell("")
    }
  }
}
