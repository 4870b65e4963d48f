// The log of refusals, which goes both to standard error and to a CSV file.
import logging
import time
import ./details { Column, Details }
import ./ledger { Overlap }
import ./spreadsheet
import ./tablet { BadRow }

pub type Refusal =
  | overlap(Overlap)
  | bad_row(file: Text, row: BadRow)
  | bad_file(file: Text, reason: Text)

pub fn Refusal.file(self) -> Str {
  match self {
    :overlap(overlap) => overlap.refused.file
    :bad_row(file, _) | :bad_file(file, _) => file
  }
}

// A whole file's refusal has none.
pub fn Refusal.line(self) -> Size? {
  match self {
    :overlap(overlap) => overlap.refused.line
    :bad_row(_, row) => row.line
    :bad_file(_, _) => none
  }
}

pub fn Refusal.details(self) -> Details {
  match self {
    :overlap(Overlap { refused, earlier }) => Details {
      ..Details.of_run(refused, "it overlaps an accepted run"),
      other: earlier,
    }
    :bad_row(file, row) => Details {
      file,
      line: row.line,
      hole: row.hole,
      top: :text(row.top),
      bottom: :text(row.bottom),
      reason: "{row.error.message}",
    }
    :bad_file(file, reason) => Details { file, reason }
  }
}

pub fn Refusal.log(self) {
  found = @details()
  var fields = List<(LogLine, LogLine)>()
  for column in Column.all {
    match found.get(column) {
      some(:text(text)) => fields.push((column.in_log, "{text}"))
      some(:number(number)) => fields.push((column.in_log, "{number}"))
      none => {}
    }
  }

  logging.warn(if self is :bad_file(_, _) { "file refused" } else { "run refused" }, fields)
}

pub fn csv_header() -> Text {
  spreadsheet.with_mark("time,{Column.all.map(column => "{column.in_log}").join(",")}\n")
}

pub fn csv_rows(refused: [Refusal], now: Moment) -> Text {
  var rows = spreadsheet.writer()
  for refusal in refused {
    rows.write_cell(time.format(now))
    refusal.details().write_cells(edit rows)
    rows.end_row()
  }

  rows.take_text()
}
