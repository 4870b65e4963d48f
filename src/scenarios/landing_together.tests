// Files that land together, where one withdraws a run that's in another's way.
import io
import server/scenarios { HostProcess, wait }
import ./helpers/machine { Activity, act, catch_up, start_watcher, while_watcher_is, with_machine }
import ./helpers/results {
  depths, got_in, listed, listed_overlaps, logged_overlaps, refused, sources, withdrawn,
}
import ./helpers/tablets { land, run_a, run_c, sync }

// Saves some files 50 ms apart, and has the watcher take them in.
fn save_in_turn(activity: Activity, edit process: HostProcess, files: [(Str, List<Str>)]) {
  while_watcher_is(activity, edit process, () => {
    for (name, rows) in files {
      sync("rig1/{name}.csv", rows)
      wait(50ms)
    }
  })
}

test "a run isn't refused for a typo that has been corrected in a file that's read after it"
    with scenarios {
  with_machine(() => {
    sync("rig1/a.csv", ["A,0,30000,0,"])
    _ = catch_up()
    sync("rig2/b.csv", ["A,3000,6000,0,"])
    wait(1m)
    sync("rig1/a.csv", ["A,0,3000,0,"])
    _ = catch_up()
    expect depths("A") == ["0 3000", "3000 6000"] and refused().is_empty()
  })
}

test "a stalled sync holds up the refusal of a run in its way for just five seconds"
    with scenarios {
  with_machine(() => {
    sync("rig1/a.csv", ["A,0,3000,0,"])
    _ = start_watcher()
    act(() => {
      stalled = io.open_to_write("drop/rig1/a.csv")
      stalled.add("A,3000,")
      sync("rig2/b.csv", ["A,2000,5000,0,"])
      wait(5.5s)
      expect refused() == ["rig2/b.csv 2000 rig1/a.csv"]
    })
  })
}

test "a correction wins over a backup, which brings back a run that was removed" with scenarios {
  with_machine(() => {
    sync("rig1/a.csv", ["A,0,30000,0,", "TYPO,0,10,0,"])
    _ = catch_up()
    sync("rig1/backup.csv", ["A,0,30000,0,", "TYPO,0,10,0,"])
    land_together = each(false, true)
    if land_together { wait(1m) } else { _ = catch_up() }
    sync("rig1/a.csv", ["A,0,3000,0,"])
    _ = catch_up()
    expect depths("A") == ["0 3000"] and depths("TYPO") == ["0 10"]
  })
}

test "a correction that lands just after a good run doesn't let a typo below it win"
    with scenarios {
  with_machine(() => {
    var process = start_watcher()
    land("y", ["H,0,1000,900,"])
    save_in_turn(each(:off(:stopped), :listening), edit process, [
      ("x", ["H,0,3000,2900,", "H,2900,6000,2900,"]),
      ("y", ["J,0,1000,900,"]),
    ])

    expect depths("H") == ["0 3000"] and depths("J") == ["0 1000"]
    expect logged_overlaps() == ["rig1/x.csv 3 rig1/x.csv 2"]
    expect listed_overlaps() == logged_overlaps()
  })
}

test "a correction that lands just after a good run doesn't let a later file's typo win"
    with scenarios {
  with_machine(() => {
    var process = start_watcher()
    land("y", ["H,0,3000,900,"])
    save_in_turn(each(:off(:stopped), :listening), edit process, [
      ("x", ["H,0,3000,2900,"]),
      ("y", ["J,0,3000,900,"]),
      ("z", ["H,2000,6000,2900,"]),
    ])

    expect sources() == ["0 3000 rig1/x.csv 2"] and depths("J") == ["0 3000"]
    expect logged_overlaps() == ["rig1/z.csv 2 rig1/x.csv 2"]
    expect listed_overlaps() == logged_overlaps()
  })
}

test "a renamed file's run isn't lost to another file's typo when its old name is used again"
    with scenarios {
  with_machine(() => {
    var process = start_watcher()
    land("today", [run_a])
    files: List<(Str, List<Str>)> = [("day1", [run_a]), ("today", [run_c])]
    typo: (Str, List<Str>) = ("z", ["H,2000,6000,2900,"])
    at = each(1, 2)
    saves = files[..at] + [typo] + files[at..]
    save_in_turn(each(:off(:stopped), :listening), edit process, saves)
    expect sources() == ["0 3000 rig1/day1.csv 2", "6000 9000 rig1/today.csv 2"]
    expect logged_overlaps() == ["rig1/z.csv 2 rig1/day1.csv 2"]
  })
}

test "a run that gives way to an earlier one waits, and was never in the tables" with scenarios {
  with_machine(() => {
    var process = start_watcher()
    land("y", ["H,0,3000,900,"])
    save_in_turn(:off(:stopped), edit process, [
      ("x", ["H,0,3000,2900,"]),
      ("y", []),
      ("z", ["H,2000,6000,2900,"]),
    ])

    expect sources() == ["0 3000 rig1/x.csv 2"]
    land("x", [])
    expect sources() == ["2000 6000 rig1/z.csv 2"] and refused().size == 1 and listed().is_empty()
    expect got_in(process) == [`file="rig1/z.csv" line=2 hole="H" from_mm=2000 to_mm=6000`]
    expect withdrawn(process) == [
      `file="rig1/y.csv" line=2 hole="H" from_mm=0 to_mm=3000 recovered_mm=900 sound_mm=0`,
      `file="rig1/x.csv" line=2 hole="H" from_mm=0 to_mm=3000 recovered_mm=2900 sound_mm=0`,
    ]
  })
}
