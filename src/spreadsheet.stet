// How the CSV files in OUT are written, so that they open properly in a spreadsheet.
import csv

pub fn writer() -> csv.Writer { csv.Writer.for_people(',', line_ending: :lf) }

// Makes some text the start of a file. Without the byte-order mark, Excel garbles accented letters.
pub fn with_mark(text: Str) -> Text { "\u{feff}{text}" }
