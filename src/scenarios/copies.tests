// A waiting copy takes over the runs of a file that has gone.
import io
import server/scenarios { read_file, remove_file, wait, write_file }
import ../samples { file_with_excuses, tablet_file }
import ./helpers/machine { act, listening_or_off, start_watcher, while_watcher_is, with_machine }
import ./helpers/results {
  columns, got_in, kinds, listed, listed_overlaps, logged_overlaps, refused, sources, withdrawn,
}
import ./helpers/tablets {
  delete, land, land_with_excuses, rename, run_a, run_b, run_c, set_mode, sync,
}

const corrected_a = "H,0,3000,2500,1000"

test "a copy takes over when its original is deleted, and can then be corrected" with scenarios {
  with_machine(() => {
    var process = start_watcher()
    land("today", [run_a, run_b])
    land("day1", [run_a, run_b])
    expect kinds() == ["overlap 2", "overlap 3"]
    while_watcher_is(each(listening_or_off), edit process, () => remove_file("drop/rig1/today.csv"))
    expect sources() == ["0 3000 rig1/day1.csv 2", "3000 6000 rig1/day1.csv 3"]
    expect listed().is_empty()
    expect got_in(process) == [
      `file="rig1/day1.csv" line=2 hole="H" from_mm=0 to_mm=3000`,
      `file="rig1/day1.csv" line=3 hole="H" from_mm=3000 to_mm=6000`,
    ]

    land("day1", [corrected_a, run_b])
    table = read_file("out/holes/H.csv") else ""
    expect table.lines()[1] == "0,3000,2500,1000,83.3,33.3,83.3,33.3,rig1/day1.csv,2"
    expect refused().size == 2
  })
}

test "a file that's back within 0.2 s keeps its runs, however often it does that" with scenarios {
  with_machine(() => {
    process = start_watcher()
    land("a", [run_a])
    land("copy", [run_a])
    pause = each(50ms, 190ms)
    for _ in 0..each(0, 5) {
      remove_file("drop/rig1/a.csv")
      wait(pause)
      sync("rig1/a.csv", [run_a])
    }

    remove_file("drop/rig1/a.csv")
    wait(pause)
    land("a", [corrected_a])
    expect columns("out/holes/H.csv", ["recovered_mm", "file"]) == ["2500 rig1/a.csv"]
    expect listed()
      == ["overlap,rig1/copy.csv,2,H,0,3000,it overlaps an accepted run,0,3000,rig1/a.csv,2"]
    expect refused() == ["rig1/copy.csv 0 rig1/a.csv"] and got_in(process).is_empty()
  })
}

test "the oldest copy takes each run over, with its own line and excuses" with scenarios {
  with_machine(() => {
    _ = start_watcher()
    land_with_excuses("1000,")
    run = "H,16000,19000,3050,2000"
    write_file("drop/rig1/z.csv", file_with_excuses([",,,,,,", ",,,,,,", "{run},,50", "{run},,"]))
    wait(1s)
    land("b", ["H,12000,15000,2900,1999", run])
    delete("a")
    expect sources() == ["12000 15000 rig1/a.csv 2", "16000 19000 rig1/z.csv 4"]
    expect columns("out/problems.csv", ["kind", "file", "line", "other_file"]) == [
      "overlap rig1/b.csv 2 rig1/a.csv",
      "overlap rig1/b.csv 3 rig1/z.csv",
      "gap rig1/z.csv 4 rig1/a.csv",
      "overlap rig1/z.csv 5 rig1/z.csv",
    ]

    delete("z")
    expect sources() == ["12000 15000 rig1/a.csv 2", "16000 19000 rig1/b.csv 3"]
  })
}

test "a folder that comes back after a copy took over is refused for that run" with scenarios {
  with_machine(() => {
    _ = start_watcher()
    sync("rig2/a.csv", [run_a, run_b])
    wait(1s)
    land("copy", [run_a])
    is_quick = each(true, false)
    rename("rig2", ".away")
    wait(if is_quick { 100ms } else { 300ms })
    rename(".away", "rig2")
    wait(1s)
    if is_quick {
      expect sources() == ["0 3000 rig2/a.csv 2", "3000 6000 rig2/a.csv 3"] and refused().size == 1
    } else {
      expect sources() == ["0 3000 rig1/copy.csv 2", "3000 6000 rig2/a.csv 3"]
      expect refused() == ["rig1/copy.csv 0 rig2/a.csv", "rig2/a.csv 0 rig1/copy.csv"]
    }
  })
}

test "a file that's refused whole or can't be looked up hasn't gone" with scenarios {
  with_machine(() => {
    _ = start_watcher()
    sync("rig2/a.csv", [run_a])
    wait(1s)
    land("copy", [run_a])
    if each(true, false) { write_file("drop/rig2/a.csv", "") } else { set_mode("drop/rig2", 0) }
    land("other", [run_b])
    expect sources() == ["0 3000 rig2/a.csv 2", "3000 6000 rig1/other.csv 2"]
  })
}

test "a copy doesn't take over from a version that's being written over" with scenarios {
  with_machine(() => {
    process = start_watcher()
    land("a", [run_a])
    land("copy", [run_a])
    act(() => {
      file = io.open_to_write("drop/rig1/copy.csv")
      file.resize(0)
      delete("a")
      file.add(tablet_file([run_b]))
    })

    wait(1s)
    expect sources() == ["0 3000 rig1/a.csv 2", "3000 6000 rig1/copy.csv 2"]
    expect got_in(process).is_empty()
  })
}

test "a copy takes over, and can be corrected, while a stalled sync holds up the log"
    with scenarios {
  with_machine(() => {
    _ = start_watcher()
    land("slow", [run_c])
    land("today", [run_a])
    land("day1", [run_a])
    act(() => {
      stalled = io.open_to_write("drop/rig1/slow.csv")
      stalled.add("\n")
      land("other", [run_c])
      delete("today")
      land("day1", [corrected_a])
    })

    wait(1s)
    expect columns("out/holes/H.csv", ["recovered_mm", "file"])
      == ["2500 rig1/day1.csv", "2900 rig1/slow.csv"]
    expect refused() == ["rig1/day1.csv 0 rig1/today.csv", "rig1/other.csv 6000 rig1/slow.csv"]
  })
}

test "a move by copying ends well however soon the original is deleted" with scenarios {
  with_machine(() => {
    _ = start_watcher()
    land("today", [run_a])
    pause = each(0ms, 100ms, 210ms, 500ms)
    sync("rig1/day1.csv", [run_a])
    wait(pause)
    delete("today")
    expect sources() == ["0 3000 rig1/day1.csv 2"] and listed().is_empty()
    expect refused().size == Int(pause > 200ms)
  })
}

test "a file that comes back is refused for the runs that a copy and a new file took over"
    with scenarios {
  with_machine(() => {
    process = start_watcher()
    land("old", ["H,0,3000,2900,", "J,0,3000,2900,"])
    land("copy", ["H,0,3000,2900,"])
    expect logged_overlaps() == ["rig1/copy.csv 2 rig1/old.csv 2"]
    act(() => io.rename("drop/rig1/old.csv", "old.csv"))
    wait(1s)
    land("new", ["J,0,3000,2900,"])
    expect sources() == ["0 3000 rig1/copy.csv 2"] and sources("J") == ["0 3000 rig1/new.csv 2"]
    expect got_in(process) == [`file="rig1/copy.csv" line=2 hole="H" from_mm=0 to_mm=3000`]
    expect listed().is_empty() and withdrawn(process).is_empty()

    tables = (read_file("out/holes/H.csv"), read_file("out/holes/J.csv"))
    act(() => io.rename("old.csv", "drop/rig1/old.csv"))
    wait(1s)
    expect (read_file("out/holes/H.csv"), read_file("out/holes/J.csv")) == tables
    expect listed_overlaps() == ["rig1/old.csv 2 rig1/copy.csv 2", "rig1/old.csv 3 rig1/new.csv 2"]
    expect logged_overlaps()[1..] == listed_overlaps()
  })
}
