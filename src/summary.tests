import ./samples { tablet_file }
import ./tablet

// The rows of the summary, once these versions of a file have been taken in.
fn rows_for(versions: [Text]) -> List<Text> {
  var book = Ledger.new()
  for text in versions { _ = book.replace_file("f", tablet.parse("f", text).entries) }
  render(book, problems.list(book, [])).lines()[1..].map(line => copy line)
}

test "holes go by name, and each counts only its own problems" {
  expect rows_for([tablet_file(["B2,30,40,11,", "B10,5,10,5,", "B2,10,20,0,", "A,0,200,100,100"])])
    == ["A,1,0,200,200,50.0,50.0,0", "B10,1,5,10,5,100.0,0.0,0", "B2,2,10,40,20,50.0,0.0,2"]
}

test "a hole whose runs were all withdrawn has no row" {
  expect rows_for([tablet_file(["A,0,10,0,"]), tablet_file([])]).is_empty()
}

test "the largest numbers don't overflow a hole's totals" {
  most = Int.max_value()
  expect rows_for([tablet_file(["A,0,1,{most},{most}", "A,1,{most},{most},"])])
    == ["A,2,0,{most},{most},100.0,0.0,2"]
}

test "one run's excess makes up for no other's loss, in recovery or in RQD" {
  expect rows_for([tablet_file(["A,0,3000,4000,4000", "A,3000,6000,2000,900"])])
    == ["A,2,0,6000,6000,83.3,65.0,1"]
}
