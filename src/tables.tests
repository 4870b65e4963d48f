import ./samples { tablet_file }
import ./tablet

fn rows_for(rows: [Str], file: Str = "f") -> List<Text> {
  var hole = Hole.new()
  for entry in tablet.parse(file, tablet_file(rows)).entries { _ = hole.offer(entry) }
  render(hole).lines()[1..].map(line => copy line)
}

test "the hole's figures are weighted by length, and leave out depths that aren't logged" {
  expect rows_for(["A,5000,6000,500,100 99", "A,0,3000,2900,1200 1200 80"])
    == ["0,3000,2900,2400,96.7,80.0,96.7,80.0,f,3", "5000,6000,500,100,50.0,10.0,85.0,62.5,f,2"]
}

test "half of a tenth is rounded up" {
  expect rows_for(["A,0,2000,1999,101"]) == ["0,2000,1999,101,100.0,5.1,100.0,5.1,f,2"]
}

test "the largest numbers don't overflow" {
  most = Int.max_value()
  rows = rows_for(["A,0,1,{most},{most}", "A,1,2,{most},"])
  expect rows[1] == "1,2,{most},0,100.0,0.0,100.0,50.0,f,3"
  expect rows_for(["A,0,{most},{most},{most}"])
    == ["0,{most},{most},{most},100.0,100.0,100.0,100.0,f,2"]
}

test "a run counts for no more than its length, above a loss or below it" {
  expect rows_for(["A,0,3000,4000,2400", "A,3000,6000,2000,900", "A,6000,9000,4000,"]) == [
    "0,3000,4000,2400,100.0,80.0,100.0,80.0,f,2",
    "3000,6000,2000,900,66.7,30.0,83.3,55.0,f,3",
    "6000,9000,4000,0,100.0,0.0,88.9,36.7,f,4",
  ]
}

test "sound pieces that are longer than their run don't lift RQD above recovery" {
  expect rows_for(["A,0,3000,3150,3100", "A,3000,6000,2000,2000"]) == [
    "0,3000,3150,3100,100.0,100.0,100.0,100.0,f,2",
    "3000,6000,2000,2000,66.7,66.7,83.3,83.3,f,3",
  ]
}

test "a file's name can't run as a formula" {
  expect rows_for(["A,0,10,0,"], file: "=1+1")
    == [`"0","10","0","0","0.0","0.0","0.0","0.0","'=1+1","2"`]
}

expect file_name("DDH-01") == "DDH-01.csv"
expect file_name("../A B") == "..%2FA%20B.csv"

test "the running figures carry on down the hole, and aren't just those of the last two runs" {
  expect rows_for(["A,0,1000,1000,1000", "A,1000,2000,0,", "A,2000,3000,1,", "A,3000,6000,3,"]) == [
    "0,1000,1000,1000,100.0,100.0,100.0,100.0,f,2",
    "1000,2000,0,0,0.0,0.0,50.0,50.0,f,3",
    "2000,3000,1,0,0.1,0.0,33.4,33.3,f,4",
    "3000,6000,3,0,0.1,0.0,16.7,16.7,f,5",
  ]
}

// Two holes mustn't share a table, and a table mustn't be saved outside its folder.
test "a table's name is one file's, and gives back its hole's" (hole: Text) {
  name = file_name(hole)
  expect not name.contains("/") and name.size <= 3 * hole.size + 4
  expect name.trim_suffix(".csv").percent_decode() == hole
}
