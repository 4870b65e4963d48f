import ./samples { file_with_excuses, logged, tablet_file }

fn error_in(row: Str) -> RowError? { parse("f", tablet_file([row])).bad_rows.first()?.error }

test "pieces are separated by spaces or semicolons, and there may be none" {
  sheet = parse("f", tablet_file(["A,0,3000,2900,400 99; 100", "A,3000,6000,0,"]))
  expect sheet.entries.map(entry => (entry.line, entry.run.recovered, entry.run.sound))
    == [(2, 2900, 500), (3, 0, 0)]
}

test "a spreadsheet's export is read, whatever its columns' order and case" {
  text = "\u{feff}Pieces_mm,Note,HOLE,to_mm,from_mm,recovered_mm\r\n"
    + ",,,,,\r\n"
    + "3000,\"hard, grey\", ddh-1 ,3500,500,3000"
  expect parse("f", text) == Sheet { entries: [logged("f", "DDH-1", 500, 3500, line: 3)] }
}

test "a blank row above the header is ignored, as it is below" {
  blank = each(",,,,", " ")
  expect parse("f", "{blank}\n" + tablet_file(["A,0,10,10,10"]))
    == Sheet { entries: [logged("f", "A", 0, 10, line: 3)] }
  expect parse("f", blank) fails BadFile { reason: "it's empty" }
}

test "a bad row is set aside with its cells, and the rows after it are read" {
  expect parse("f", tablet_file(["a,3.5,6000,0,", "A,0,10,10,10"])) == Sheet {
    entries: [logged("f", "A", 0, 10, line: 3)],
    bad_rows: [BadRow { line: 2, hole: "a", top: "3.5", bottom: "6000", error: :bad_depth }],
  }
}

test "each kind of bad row" {
  expect error_in(each("A", "A,0,3000,2900,400,500")) == :cell_count
  expect error_in("{each("", "A\u{1b}B", "A".repeat(81))},0,10,10,") == :bad_hole
  expect error_in(each("A,-1,10,10,", "A,0,,10,", "A,0,9223372036854775808,10,")) == :bad_depth
  expect error_in(each("A,10,10,0,", "A,11,10,0,")) == :no_length
  expect error_in("A,0,10,ten,") == :bad_recovered
  expect error_in("A,0,3000,200,400 -300") == :bad_piece
  expect error_in("A,0,3000,500,450 51") == :too_much_core
}

test "a character that can't be seen doesn't make a second hole of the same name" {
  name = each("\u{feff}DDH 1", "DDH\u{200b} 1", "DDH 1\u{ad}", "DDH\u{a0}1")
  expect error_in("{name},0,10,10,") == :bad_hole
}

test "no invisible character or kind of space tells two holes apart" {
  property = each("Default_Ignorable_Code_Point", "White_Space", "Format", "Control")
  for range in (unicode.property_ranges(property) else panic("Unicode has it")).chunks(2) {
    for code in range[0]..=range[1] {
      mark = Char.of(u32(code)) else panic("none of these is a surrogate")
      if hole_name("A{mark}B") is some(name) { expect name == "AB" or name == "A B" }
    }
  }
}

test "a hole's name may have spaces, signs, accents and letters of any script" {
  name = each("DDH 01/A (2)", "ÑUÑOA-7", "СКВ-12", "钻孔3", "छेद-4")
  expect hole_name(name) == name
}

test "a run may recover more than its length" { expect error_in("A,0,3000,3050,3050") is none }

test "an excuse is a whole number of millimetres, and anything else is as good as blank" {
  plain = logged("f", "A", 0, 10)
  expect parse("f", file_with_excuses(["A,0,10,10,10, 1000 ,050"]))
    == Sheet { entries: [Entry { ..plain, uncored: 1000, excess: 50 }] }
  other = each("", "yes", "-5", "+5", "5.0", "5 5", "9223372036854775808")
  expect parse("f", file_with_excuses(["A,0,10,10,10,{other},{other}"]))
    == Sheet { entries: [plain] }
}

test "either excuse's column may stand alone or anywhere, and a repeated one is as good as blank" {
  plain = logged("f", "A", 0, 10)
  (columns, cells, entry) = each(
    ("Uncored_MM", "5", Entry { ..plain, uncored: 5 }),
    ("excess_mm", "5", Entry { ..plain, excess: 5 }),
    ("uncored_mm,excess_mm,UNCORED_MM", "5,6,5", Entry { ..plain, excess: 6 }),
    ("excess_mm,excess_mm,uncored_mm", "5,,6", Entry { ..plain, uncored: 6 }),
  )

  expect parse("f", "{columns},hole,from_mm,to_mm,recovered_mm,pieces_mm\n{cells},A,0,10,10,10")
    == Sheet { entries: [entry] }
}

test "each kind of bad file" {
  expect parse("f", "") fails BadFile { reason: "it's empty" }
  expect parse("f", [0xff]) fails BadFile { reason: "it isn't UTF-8 text" }
  expect parse("f", "hole,from,to\n") fails BadFile { reason: "it has no from_mm column" }
  expect parse("f", "hole,Hole\n") fails BadFile { reason: "it has more than one hole column" }
  expect parse("f", tablet_file(["A,0,10,10,", "A,10,20,10,\"5"])) fails BadFile { .. }
}

test "damage never causes a panic" (position: u16, new_byte: u8?) {
  var contents = tablet_file(["A,0,3000,2900,\"400 99\"", "B,5,6,1,1"]).into_bytes()
  index = Int(position) % contents.size
  if new_byte is some(byte) { contents[index] = byte } else { contents.truncate(index) }
  _ = parse("f", contents) catch BadFile(_) { return }
}

test "a row that stops before the hole's column is still reported" {
  expect parse("f", "from_mm,to_mm,recovered_mm,pieces_mm,hole\n5\n").bad_rows
    == [BadRow { line: 2, hole: "", top: "5", bottom: "", error: :cell_count }]
}

// Lengths around the 100 mm that makes a piece count.
type Length = Int where 0 <= it <= 400
type Pieces = List<Length> where it.size <= 4

table Blank | typed: Str {
  empty     | ""
  spaces    | " \t"
  commas    | " ,,,,,"
  quotes    | `"",""`
}

type Typed = run(top: Length, bottom: Length, recovered: Length, pieces: Pieces) | blank(Blank)
type Shift = Int where 0 <= it <= 5

test "each row is a run with its own numbers, or a bad row, under its own line number" (
  rows: List<Typed>,
  blanks_above: List<Blank>,
  shift: Shift,
  is_crlf: Bool,
) {
  var lines = blanks_above.map(blank => copy blank.typed)
  lines.push(rotated(["hole", "from_mm", "to_mm", "recovered_mm", "pieces_mm", "note"], shift))
  var good = List<(Int, Int, Int, Int, Int)>(), bad = List<(Int, RowError)>()
  for row in rows {
    line = lines.size + 1
    match row {
      :blank(blank) => lines.push(blank.typed)
      :run(top, bottom, recovered, pieces) => {
        typed = pieces.map(piece => "{piece}").join(" ")
        lines.push(rotated(["a", "{top}", " {bottom}", "{recovered} ", typed, `"1,2"`], shift))
        if bottom <= top {
          bad.push((line, :no_length))
        } else if pieces.sum() > recovered {
          bad.push((line, :too_much_core))
        } else {
          good.push((line, top, bottom, recovered, pieces.filter(piece => piece > 99).sum()))
        }
      }
    }
  }

  sheet = parse("f", lines.join(if is_crlf { "\r\n" } else { "\n" }))
  expect sheet.bad_rows.map(row => (Int(row.line), row.error)) == bad
  expect sheet.entries.map(numbers) == good
}

fn rotated(cells: [Text], shift: Shift) -> Text { (cells[shift..] + cells[..shift]).join(",") }

fn numbers(entry: Entry) -> (Int, Int, Int, Int, Int) {
  run = entry.run
  (entry.line, run.depths.top, run.depths.bottom, run.recovered, run.sound)
}
