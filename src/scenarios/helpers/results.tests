// Reads what the watcher has written, in OUT and on standard error.
import csv
import server/scenarios { HostProcess, read_file }

// Some columns of an output file, with one text for each row. A missing file has no rows.
pub fn columns(path: Str, names: [Str]) -> List<Text> {
  text = read_file(path) else return []
  var reader = csv.named_reader(text, ','), rows = List<Text>()
  while reader.next() {
    rows.push(names.map(name => reader.get(name) else panic("no such column")).join(" ").trim())
  }

  rows
}

pub fn depths(hole: Str) -> List<Text> { columns("out/holes/{hole}.csv", ["from_mm", "to_mm"]) }

// A hole's runs, and where each came from.
pub fn sources(hole: Str = "H") -> List<Text> {
  columns("out/holes/{hole}.csv", ["from_mm", "to_mm", "file", "line"])
}

pub fn refused() -> List<Text> {
  columns("out/refusals.csv", ["file", "from_mm", "overlaps_file"])
}

// The refusals in the log or the list, and the rows that they were refused for.
pub fn logged_overlaps() -> List<Text> {
  columns("out/refusals.csv", ["file", "line", "overlaps_file", "overlaps_line"])
}

pub fn listed_overlaps() -> List<Text> {
  columns("out/problems.csv", ["file", "line", "other_file", "other_line"])
}

pub fn kinds() -> List<Text> { columns("out/problems.csv", ["kind", "line"]) }

// The lines of a file in OUT, below the header that it has to have.
fn rows_below(header: Str, path: Str) -> List<Text> {
  text = read_file(path) else ""
  expect text.starts_with("\u{feff}{header}\n")
  text.lines()[1..].map(line => copy line)
}

// The lines of hole H's table, below the header.
pub fn table_rows() -> List<Text> {
  header = "from_mm,to_mm,recovered_mm,sound_mm,recovery_pct,rqd_pct,"
    + "hole_recovery_pct,hole_rqd_pct,file,line"
  rows_below(header, "out/holes/H.csv")
}

pub fn listed() -> List<Text> {
  header =
    "kind,file,line,hole,from_mm,to_mm,reason," + "other_from_mm,other_to_mm,other_file,other_line"
  rows_below(header, "out/problems.csv")
}

pub fn summary() -> List<Text> {
  header = "hole,runs,from_mm,to_mm,drilled_mm,recovery_pct,rqd_pct,problems"
  rows_below(header, "out/summary.csv")
}

pub const watching = "info: watching folder=\"drop\"\n"

// The rest of each line on standard error that begins this way.
fn lines_after(process: HostProcess, start: Str) -> List<Text> {
  process.stderr().lines().filter_map(line => copy try line.strip_prefix(start))
}

pub fn got_in(process: HostProcess) -> List<Text> { lines_after(process, "info: run got in ") }

pub fn withdrawn(process: HostProcess) -> List<Text> {
  lines_after(process, "warn: run withdrawn ")
}
