// Values that several modules' tests share.
import ./holes { Entry }
import ./runs { Interval, Millimetres, Run }

// A run with full recovery, in one piece.
pub fn logged(
  file: Str,
  hole: Str,
  top: Millimetres,
  bottom: Millimetres,
  line: Size = 2,
) -> Entry {
  run = Run.measure(hole, Interval { top, bottom }, bottom - top, [bottom - top])
    else panic("the piece is as long as what was recovered")
  Entry { run, file, line }
}

// A tablet's file with these rows.
pub fn tablet_file(rows: [Str]) -> Text {
  "hole,from_mm,to_mm,recovered_mm,pieces_mm\n{rows.join("\n")}\n"
}

// The same, with two more cells in each row.
pub fn file_with_excuses(rows: [Str]) -> Text {
  "hole,from_mm,to_mm,recovered_mm,pieces_mm,uncored_mm,excess_mm\n{rows.join("\n")}\n"
}
