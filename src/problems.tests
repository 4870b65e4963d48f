import ./samples { tablet_file }
import ./tablet

// The rows of the list, once each of these files has been taken in.
fn rows_for(files: [(Str, Text)]) -> List<Text> {
  var book = Ledger.new()
  for (file, text) in files {
    _ = book.replace_file(file, tablet.parse(file, text).entries)
  }

  render(list(book, [])).lines()[1..].map(line => copy line)
}

test "runs that touch and recover just their length have no problem, however deep they begin" {
  expect rows_for([("a", tablet_file(["A,50,60,10,", "A,60,70,10,", "B,80,90,0,"]))]).is_empty()
}

test "one millimetre makes a gap or an excess, and the gap comes first" {
  expect rows_for([("a", tablet_file(["A,11,20,10,"])), ("b", tablet_file(["A,0,10,0,"]))]) == [
    "gap,a,2,A,10,11,no run covers these depths,0,10,b,2",
    "excess,a,2,A,11,20,more was recovered than was drilled,,,,",
  ]
}

test "rows go by path and then by the line's number, whatever their holes and depths" {
  blanks = List.filled(7, "")
  rows = rows_for([
    ("b", tablet_file(["A,0,1,2,"])),
    ("a", tablet_file(["B,2,3,2,"] + blanks + ["B,1,2,2,"])),
  ])

  expect rows.map(row => row.split(',').list()[1..3].join(" ")) == ["a 2", "a 10", "b 2"]
}

test "a name in the list can't run as a formula" {
  [row] = rows_for([("=1", tablet_file(["@A,0,1,2,"]))]) else panic("there's one excess")
  expect row.contains(`"'=1","2","'@A"`)
}
