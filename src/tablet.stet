// Reads a tablet's file, which is CSV with a row for each run.
import csv
import system { FileTime }
import unicode
import ./holes { Entry }
import ./runs { Interval, Millimetres, Run }

// A hole's name becomes a file's name, where each byte may take three of the 255 that Linux allows.
const max_hole_bytes = 80

const piece_separators = ascii_set(" ;")

// A file as it landed.
pub data Version { contents: List<u8>, modified: FileTime }

pub table RowError | message: LogLine {
  cell_count       | "the row doesn't have one cell for each column"
  bad_hole         | "the hole's name is blank or too long, or has a hidden character"
  bad_depth        | "a depth isn't a whole number of millimetres"
  no_length        | "to_mm isn't deeper than from_mm"
  bad_recovered    | "recovered_mm isn't a whole number of millimetres"
  bad_piece        | "a piece isn't a whole number of millimetres"
  too_much_core    | "the pieces add up to more than the recovered length"
}

// A row that isn't a valid run. Its cells are as they were typed.
pub data BadRow { line: Size, hole: Text, top: Text, bottom: Text, error: RowError }

pub data Sheet { entries: List<Entry> = [], bad_rows: List<BadRow> = [] }

// The file as a whole makes no sense, so none of its rows can be trusted.
pub data BadFile { reason: Text }

// The position of each column, and how many there are, including those that aren't used.
pub data Columns {
  hole: Int,
  top: Int,
  bottom: Int,
  recovered: Int,
  pieces: Int,
  uncored: Int?,
  excess: Int?,
  count: Size,
}

// A row, without the spaces around its cells.
pub data Row { line: Size, cells: List<Text> }

pub fn Row.is_blank(self) -> Bool {
  claim result == every cell in @cells { cell.size == 0 }

  @cells.all(cell => cell.is_empty())
}

// A file that has been split into cells. Its rows are those below the header.
pub data Grid { columns: Columns, rows: List<Row> }

pub fn parse(file: Str, contents: [u8]) -> Sheet {
  claim if split(contents) returns grid { succeeds and result == grid.to_sheet(file) }
  claim if split(contents) fails BadFile(_) { fails }
  claim if succeeds {
    every entry in result.entries { entry.file == file }
  }

  split(contents).to_sheet(file)
}

pub fn split(contents: [u8]) -> Grid {
  text = contents.utf8() else fail BadFile { reason: "it isn't UTF-8 text" }
  split_text(text) catch csv.ParseError(e) { fail BadFile { reason: "{e}" } }
}

fn split_text(text: Str) -> Grid {
  var reader = csv.reader(text, ','), rows = List<Row>()
  var columns: Columns? = none
  while reader.next() {
    row = Row { line: reader.line, cells: reader.row.map(cell => copy unicode.trim(cell)) }
    if columns is not none {
      rows.push(row)
    } else if not row.is_blank() {
      columns = Columns.find(row.cells)
    }
  }

  Grid { columns: columns else fail BadFile { reason: "it's empty" }, rows }
}

pub fn Grid.to_sheet(self, file: Str) -> Sheet {
  // Each row that isn't blank becomes one run or one bad row, and nothing else does.
  claim result.entries.size + result.bad_rows.size == @rows.count(row => not row.is_blank())
  claim every row in @rows {
    row.is_blank()
      or result.entries.any(entry => entry.line == row.line)
      or result.bad_rows.any(bad => bad.line == row.line)
  }

  claim every row in @rows {
    if not row.is_blank() and @columns.parse_run(row.cells) returns run {
      result.entries.has(Entry {
        run,
        file,
        line: row.line,
        uncored: excuse(row.cells, @columns.uncored),
        excess: excuse(row.cells, @columns.excess),
      })
    }
  }

  claim every entry in result.entries { entry.file == file }

  var sheet = Sheet {}
  for row in @rows {
    if row.is_blank() { continue }
    run = @columns.parse_run(row.cells) catch error {
      sheet.bad_rows.push(@columns.bad_row(row.cells, row.line, error))
      continue
    }

    uncored = excuse(row.cells, @columns.uncored)
    excess = excuse(row.cells, @columns.excess)
    sheet.entries.push(Entry { run, file, line: row.line, uncored, excess })
  }

  sheet
}

fn Columns.find(header: [Text]) -> Columns {
  names = header.map(cell => unicode.name_key(cell))
  Columns {
    hole: position(names, "hole"),
    top: position(names, "from_mm"),
    bottom: position(names, "to_mm"),
    recovered: position(names, "recovered_mm"),
    pieces: position(names, "pieces_mm"),
    uncored: sole_position(names, "uncored_mm"),
    excess: sole_position(names, "excess_mm"),
    count: names.size,
  }
}

fn position(names: [Text], wanted: Str) -> Int {
  if names.count(name => name == wanted) > 1 {
    fail BadFile { reason: "it has more than one {wanted} column" }
  }

  names.find_where(name => name == wanted) else fail BadFile { reason: "it has no {wanted} column" }
}

fn sole_position(names: [Text], wanted: Str) -> Int? {
  if names.count(name => name == wanted) > 1 { return none }
  names.find_where(name => name == wanted)
}

// Anything but a length excuses nothing, and is no reason to refuse the row.
fn excuse(cells: [Text], column: Int?) -> Millimetres? { millimetres(try cells.get(try column)) }

fn Columns.parse_run(self, cells: [Text]) -> Run {
  if cells.size != @count { fail RowError.cell_count }
  hole = hole_name(cells[@hole]) else fail RowError.bad_hole
  top = millimetres(cells[@top]) else fail RowError.bad_depth
  bottom = millimetres(cells[@bottom]) else fail RowError.bad_depth
  if bottom <= top { fail RowError.no_length }
  recovered = millimetres(cells[@recovered]) else fail RowError.bad_recovered

  var pieces = List<Millimetres>()
  for piece in cells[@pieces].split_in(piece_separators) {
    if not piece.is_empty() { pieces.push(millimetres(piece) else fail RowError.bad_piece) }
  }

  Run.measure(hole, Interval { top, bottom }, recovered, pieces) else fail RowError.too_much_core
}

// The row may be too short to have these cells.
fn Columns.bad_row(self, cells: [Text], line: Size, error: RowError) -> BadRow {
  BadRow {
    line,
    hole: cells.get(@hole) else "",
    top: cells.get(@top) else "",
    bottom: cells.get(@bottom) else "",
    error,
  }
}

// Names are kept in capitals, or ddh-1 could overlap DDH-1 unnoticed.
pub fn hole_name(typed: Str) -> Text? {
  name = unicode.upper(unicode.name_key(typed))
  if name.is_empty() or name.size > max_hole_bytes { return none }
  if not name.chars.all(is_visible) { return none }
  name
}

// Any other character could make a second hole whose name looks the same. A plain space counts.
fn is_visible(letter: Char) -> Bool {
  unicode.is_printable(letter) and not unicode.is_default_ignorable(letter)
}

fn millimetres(typed: Str) -> Millimetres? { Millimetres.of(try typed.parse_digits(10)) }
