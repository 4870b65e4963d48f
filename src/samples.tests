// Values that several modules' tests share.
import ./holes { Entry }
import ./runs { Interval, Millimetres, Run }

// A run with full recovery, in one piece.
pub fn logged(file: Str, hole: Str, top: Millimetres, bottom: Millimetres, line: Size = 2) -> Entry {
  run = Run.measure(hole, Interval { top, bottom }, bottom - top, [bottom - top])
    else panic("the piece is as long as what was recovered")
  Entry { run, file, line }
}
