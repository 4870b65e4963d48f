// The log of refusals, which goes both to standard error and to a CSV file.
import logging
import time
import ./ledger { Overlap }
import ./spreadsheet
import ./tablet { BadRow }

pub type Refusal =
  | overlap(Overlap)
  | bad_row(file: Text, row: BadRow)
  | bad_file(file: Text, reason: Text)

pub fn Refusal.file(self) -> Str {
  match self {
    :overlap(overlap) => overlap.refused.file
    :bad_row(file, _) | :bad_file(file, _) => file
  }
}

// A whole file's refusal has none.
pub fn Refusal.line(self) -> Size? {
  match self {
    :overlap(overlap) => overlap.refused.line
    :bad_row(_, row) => row.line
    :bad_file(_, _) => none
  }
}

// Each is a column of the file, and a field of the line on standard error.
table Detail   | label: LogLine {
  file         | "file"
  line         | "line"
  hole         | "hole"
  top          | "from_mm"
  bottom       | "to_mm"
  reason       | "reason"
  other_top    | "overlaps_from_mm"
  other_bottom | "overlaps_to_mm"
  other_file   | "overlaps_file"
  other_line   | "overlaps_line"
}

type Value = text(Text) | number(Int)

fn Refusal.details(self) -> Map<Detail, Value> {
  pairs: List<(Detail, Value)> = match self {
    :overlap(Overlap { refused, earlier }) => [
      (:file, :text(refused.file)),
      (:line, :number(refused.line)),
      (:hole, :text(refused.run.hole)),
      (:top, :number(refused.run.depths.top)),
      (:bottom, :number(refused.run.depths.bottom)),
      (:reason, :text("it overlaps an accepted run")),
      (:other_top, :number(earlier.run.depths.top)),
      (:other_bottom, :number(earlier.run.depths.bottom)),
      (:other_file, :text(earlier.file)),
      (:other_line, :number(earlier.line)),
    ]
    :bad_row(file, row) => [
      (:file, :text(file)),
      (:line, :number(row.line)),
      (:hole, :text(row.hole)),
      (:top, :text(row.top)),
      (:bottom, :text(row.bottom)),
      (:reason, :text("{row.error.message}")),
    ]
    :bad_file(file, reason) => [(:file, :text(file)), (:reason, :text(reason))]
  }

  Map.of_pairs(pairs)
}

// What the log's columns say, apart from the time.
pub fn Refusal.cells(self) -> List<Text> {
  details = @details()
  Detail.all.map(detail => match details.get(detail) {
    some(:text(text)) => copy text
    some(:number(number)) => "{number}"
    none => ""
  })
}

pub fn Refusal.log(self) {
  var fields = List<(LogLine, LogLine)>()
  for detail, value in @details() {
    match value {
      :text(text) => fields.push((detail.label, "{text}"))
      :number(number) => fields.push((detail.label, "{number}"))
    }
  }

  logging.warn(if self is :bad_file(_, _) { "file refused" } else { "run refused" }, fields)
}

pub fn csv_header() -> Text {
  spreadsheet.with_mark("time,{Detail.all.map(detail => "{detail.label}").join(",")}\n")
}

pub fn csv_rows(refused: [Refusal], now: Moment) -> Text {
  var rows = spreadsheet.writer()
  for refusal in refused {
    rows.write_cell(time.format(now))
    for cell in refusal.cells() { rows.write_cell(cell) }
    rows.end_row()
  }

  rows.take_text()
}
