// A run that leaves the tables is reported.
import server/scenarios { read_file, wait }
import ./helpers/machine { catch_up, interrupt, start_watcher, with_machine }
import ./helpers/results { depths, listed, refused, table_rows, watching, withdrawn }
import ./helpers/tablets { delete, land, rename, run_a, run_b, run_c, sync }

test "the runs that a reused name replaces are reported as withdrawn, once" with scenarios {
  with_machine(() => {
    process = start_watcher()
    land("day1", ["H,0,3000,2900,1200 1200 80", "H,3000,6000,2800,900"])
    delete("day1")
    expect withdrawn(process).is_empty()

    land("day1", ["J,0,3000,2900,"])
    expect read_file("out/holes/H.csv") is none and depths("J") == ["0 3000"]
    expect refused().is_empty() and listed().is_empty()
    expect withdrawn(process) == [
      `file="rig1/day1.csv" line=2 hole="H" from_mm=0 to_mm=3000 recovered_mm=2900 sound_mm=2400`,
      `file="rig1/day1.csv" line=3 hole="H" from_mm=3000 to_mm=6000 recovered_mm=2800 sound_mm=900`,
    ]

    interrupt(process, each(:stopped, :killed, :power_cut))
    expect catch_up() == watching
  })
}

test "a run isn't withdrawn by moving it, but is by an edit that's refused" with scenarios {
  with_machine(() => {
    process = start_watcher()
    land("a", ["H,0,3000,2900,", "H,3000,6000,2900,"])
    land("a", ["H,3000,6000,2900,", "H,0,3000,2900,"])
    rename("rig1/a.csv", "rig1/b.csv")
    wait(1s)
    expect withdrawn(process).is_empty()

    land("b", ["H,300,6000,2900,", "H,0,3000,2900,"])
    expect listed()
      == ["overlap,rig1/b.csv,2,H,300,6000,it overlaps an accepted run,0,3000,rig1/b.csv,3"]
    expect withdrawn(process)
      == [`file="rig1/b.csv" line=2 hole="H" from_mm=3000 to_mm=6000 recovered_mm=2900 sound_mm=0`]
  })
}

test "a run that never reached the tables isn't reported as withdrawn" with scenarios {
  with_machine(() => {
    process = start_watcher()
    land("a", [run_a])
    sync("rig1/b.csv", [run_a, run_b])  // The overlap holds up the tables.
    wait(100ms)
    land("b", [run_c])
    expect depths("H") == ["0 3000", "6000 9000"] and withdrawn(process).is_empty()
  })
}

test "an edit of a run's pieces only withdraws it if its sound length changes" with scenarios {
  with_machine(() => {
    process = start_watcher()
    land("a", ["H,0,3000,2900,1200 1200"])
    land("a", ["H,0,3000,2900,2400 80"])
    expect withdrawn(process).is_empty()

    land("a", ["H,0,3000,2900,2301 99"])
    expect withdrawn(process)
      == [`file="rig1/a.csv" line=2 hole="H" from_mm=0 to_mm=3000 recovered_mm=2900 sound_mm=2400`]
    expect table_rows() == ["0,3000,2900,2301,96.7,76.7,96.7,76.7,rig1/a.csv,2"]
    expect refused().is_empty()
  })
}
