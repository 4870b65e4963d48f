// Reads a tablet's file, which is CSV with a row for each run.
import csv
import unicode
import ./holes { Entry }
import ./runs { Interval, Millimetres, Run }

// A hole's name becomes a file's name, where each byte may take three of the 255 that Linux allows.
const max_hole_bytes = 80

const piece_separators = ascii_set(" ;")

pub table Problem | message: LogLine {
  cell_count      | "the row doesn't have one cell for each column"
  bad_hole        | "the hole's name is blank, too long or unprintable"
  bad_depth       | "a depth isn't a whole number of millimetres"
  no_length       | "to_mm isn't deeper than from_mm"
  bad_recovered   | "recovered_mm isn't a whole number of millimetres"
  bad_piece       | "a piece isn't a whole number of millimetres"
  too_much_core   | "the pieces add up to more than the recovered length"
}

// A row that isn't a valid run. Its cells are as they were typed.
pub data BadRow { line: Size, hole: Text, top: Text, bottom: Text, problem: Problem }

pub data Sheet { entries: List<Entry> = [], bad_rows: List<BadRow> = [] }

// The file as a whole makes no sense, so none of its rows can be trusted.
pub data BadFile { reason: Text }

// The position of each column, and how many there are, including those that aren't used.
data Columns { hole: Int, top: Int, bottom: Int, recovered: Int, pieces: Int, count: Size }

pub fn parse(file: Str, contents: [u8]) -> Sheet {
  text = contents.utf8() else fail BadFile { reason: "it isn't UTF-8 text" }
  read_rows(file, text) catch csv.ParseError(e) { fail BadFile { reason: "{e}" } }
}

fn read_rows(file: Str, text: Str) -> Sheet {
  var reader = csv.reader(text, ','), sheet = Sheet {}
  if not reader.next() { fail BadFile { reason: "it's empty" } }
  columns = Columns.find(reader.row)

  while reader.next() {
    cells = reader.row.map(cell => copy unicode.trim(cell))
    if cells.all(cell => cell.is_empty()) { continue }
    run = columns.parse_run(cells) catch problem {
      sheet.bad_rows.push(columns.bad_row(cells, reader.line, problem))
      continue
    }

    sheet.entries.push(Entry { run, file, line: reader.line })
  }

  sheet
}

fn Columns.find(header: [Text]) -> Columns {
  names = header.map(cell => unicode.name_key(cell))
  Columns {
    hole: position(names, "hole"),
    top: position(names, "from_mm"),
    bottom: position(names, "to_mm"),
    recovered: position(names, "recovered_mm"),
    pieces: position(names, "pieces_mm"),
    count: names.size,
  }
}

fn position(names: [Text], wanted: Str) -> Int {
  if names.count(name => name == wanted) > 1 {
    fail BadFile { reason: "it has more than one {wanted} column" }
  }

  names.find_where(name => name == wanted) else fail BadFile { reason: "it has no {wanted} column" }
}

fn Columns.parse_run(self, cells: [Text]) -> Run {
  if cells.size != @count { fail Problem.cell_count }
  hole = hole_name(cells[@hole]) else fail Problem.bad_hole
  top = millimetres(cells[@top]) else fail Problem.bad_depth
  bottom = millimetres(cells[@bottom]) else fail Problem.bad_depth
  if bottom <= top { fail Problem.no_length }
  recovered = millimetres(cells[@recovered]) else fail Problem.bad_recovered

  var pieces = List<Millimetres>()
  for piece in cells[@pieces].split_in(piece_separators) {
    if not piece.is_empty() { pieces.push(millimetres(piece) else fail Problem.bad_piece) }
  }

  Run.measure(hole, Interval { top, bottom }, recovered, pieces) else fail Problem.too_much_core
}

// The row may be too short to have these cells.
fn Columns.bad_row(self, cells: [Text], line: Size, problem: Problem) -> BadRow {
  BadRow {
    line,
    hole: cells.get(@hole) else "",
    top: cells.get(@top) else "",
    bottom: cells.get(@bottom) else "",
    problem,
  }
}

// Names are kept in capitals, or ddh-1 could overlap DDH-1 unnoticed.
fn hole_name(typed: Str) -> Text? {
  name = unicode.upper(unicode.name_key(typed))
  if name.is_empty() or name.size > max_hole_bytes { return none }
  if name.chars.any(letter => letter.is_unsafe_to_print()) { return none }
  name
}

fn millimetres(typed: Str) -> Millimetres? { Millimetres.of(try typed.parse_digits(10)) }
