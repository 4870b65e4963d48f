// A run counts for no more than its length.
import server/scenarios { wait, write_file }
import ./helpers/machine { catch_up, start_watcher, with_machine }
import ./helpers/results { kinds, listed, refused, summary, table_rows, watching }
import ./helpers/tablets { land, set_modified, sync }

// The table for a run that's typed as 4000 mm recovered, above one that lost a metre.
const typo_above_loss: List<Text> = [
  "0,3000,4000,2400,100.0,80.0,100.0,80.0,rig1/a.csv,2",
  "3000,6000,2000,900,66.7,30.0,83.3,55.0,rig1/a.csv,3",
]

test "a run that recovered more than its length shows 100%, and is still an excess" with scenarios {
  with_machine(() => {
    _ = start_watcher()
    land("a", ["H,0,3000,3150,2000"])
    expect table_rows() == ["0,3000,3150,2000,100.0,66.7,100.0,66.7,rig1/a.csv,2"]
    expect summary() == ["H,1,0,3000,3000,100.0,66.7,1"] and refused().is_empty()
    expect listed() == ["excess,rig1/a.csv,2,H,0,3000,more was recovered than was drilled,,,,"]
  })
}

test "a mistyped recovery doesn't hide the next run's loss" with scenarios {
  with_machine(() => {
    _ = start_watcher()
    land("a", ["H,0,3000,4000,2400", "H,3000,6000,2000,900"])
    expect table_rows() == typo_above_loss and summary() == ["H,2,0,6000,6000,83.3,55.0,1"]
    land("a", ["H,0,3000,2800,2400", "H,3000,6000,2000,900"])
    expect summary() == ["H,2,0,6000,6000,80.0,55.0,0"]
  })
}

test "excusing an excess doesn't make it count" with scenarios {
  with_machine(() => {
    _ = start_watcher()
    header = "hole,from_mm,to_mm,recovered_mm,pieces_mm,excess_mm"
    write_file("drop/rig1/a.csv", "{header}\nH,0,3000,2950,2000,\nH,3000,6000,3050,2000,50\n")
    wait(1s)
    expect listed().is_empty() and summary() == ["H,2,0,6000,6000,99.2,66.7,0"]
  })
}

test "a run counts in full up to its length, and not a millimetre more" with scenarios {
  with_machine(() => {
    _ = start_watcher()
    land("a", ["H,0,100,99,", "H,100,200,100,", "H,200,300,101,"])
    expect kinds() == ["excess 4"]
    expect table_rows() == [
      "0,100,99,0,99.0,0.0,99.0,0.0,rig1/a.csv,2",
      "100,200,100,0,100.0,0.0,99.5,0.0,rig1/a.csv,3",
      "200,300,101,0,100.0,0.0,99.7,0.0,rig1/a.csv,4",
    ]
  })
}

// The program wrote these in OUT when it counted an excess as recovered.
const output_with_excess: List<(Str, Str)> = [
  (
    "ledger.json",
    `{"accepted":[{"run":{"hole":"H","depths":{"top":0,"bottom":3000},"recovered":4000,`
      + `"sound":2400},"file":"rig1/a.csv","line":2},{"run":{"hole":"H","depths":{"top":3000,`
      + `"bottom":6000},"recovered":2000,"sound":900},"file":"rig1/a.csv","line":3}],"stamps":`
      + `{"rig1/a.csv":{"sha256":"1d8833b27410bf8077b16cce54037595105d6277dd84e5acef6bbfbfb1b3ded9",`
      + `"modified":"1700000000000000000"}}}`,
  ),
  (
    "holes/H.csv",
    """
      \u{feff}from_mm,to_mm,recovered_mm,sound_mm,recovery_pct,rqd_pct,hole_recovery_pct,hole_rqd_pct,file,line
      0,3000,4000,2400,133.3,80.0,133.3,80.0,rig1/a.csv,2
      3000,6000,2000,900,66.7,30.0,100.0,55.0,rig1/a.csv,3

      """,
  ),
  (
    "problems.csv",
    """
      \u{feff}kind,file,line,hole,from_mm,to_mm,reason,other_from_mm,other_to_mm,other_file,other_line
      excess,rig1/a.csv,2,H,0,3000,more was recovered than was drilled,,,,

      """,
  ),
  (
    "summary.csv",
    """
      \u{feff}hole,runs,from_mm,to_mm,drilled_mm,recovery_pct,rqd_pct,problems
      H,2,0,6000,6000,100.0,55.0,1

      """,
  ),
]

test "a start mends the figures that counted an excess, even with the file gone, and logs nothing"
    with scenarios {
  with_machine(() => {
    for (name, contents) in output_with_excess { write_file("out/{name}", contents) }
    if each(false, true) {
      sync("rig1/a.csv", ["H,0,3000,4000,2400", "H,3000,6000,2000,900"])
      set_modified("drop/rig1/a.csv", 1_700_000_000)
    }

    expect catch_up() == watching
    expect table_rows() == typo_above_loss and summary() == ["H,2,0,6000,6000,83.3,55.0,1"]
    expect kinds() == ["excess 2"] and refused().is_empty()
  })
}
