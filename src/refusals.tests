import system { FakeLog }
import ./samples { logged }

fn overlap() -> Refusal {
  :overlap(Overlap {
    refused: logged("rig2/b.csv", "DDH-1", 2500, 6000, line: 7),
    earlier: logged("rig1/a.csv", "DDH-1", 0, 3000),
  })
}

test "an overlap's line has the hole, the depths and the other run" with Log = FakeLog.new() {
  overlap().log()
  expect Log.lines == [
    `warn: run refused file="rig2/b.csv" line=7 hole="DDH-1" from_mm=2500 to_mm=6000 `
      + `reason="it overlaps an accepted run" overlaps_from_mm=0 overlaps_to_mm=3000 `
      + `overlaps_file="rig1/a.csv" overlaps_line=2`,
  ]
}

test "each kind of refusal fills its own columns" {
  row = BadRow { line: 3, hole: "a", top: "9", bottom: "8", error: :no_length }
  refused: List<Refusal> = [overlap(), :bad_row("c.csv", row), :bad_file("d.csv", "it's empty")]
  expect csv_header() + csv_rows(refused, Moment.epoch()) == """
    \u{feff}time,file,line,hole,from_mm,to_mm,reason,overlaps_from_mm,overlaps_to_mm,overlaps_file,overlaps_line
    1970-01-01T00:00:00.000Z,rig2/b.csv,7,DDH-1,2500,6000,it overlaps an accepted run,0,3000,rig1/a.csv,2
    1970-01-01T00:00:00.000Z,c.csv,3,a,9,8,to_mm isn't deeper than from_mm,,,,
    1970-01-01T00:00:00.000Z,d.csv,,,,,it's empty,,,,

    """
}
