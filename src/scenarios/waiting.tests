// A run that's refused for an overlap waits, and gets in once there's room.
import io
import server/scenarios { read_file, remove_file, wait, write_file }
import ../samples { tablet_file }
import ./helpers/machine {
  act, catch_up, interrupt, listening_or_off, start_watcher, while_watcher_is, with_machine,
}
import ./helpers/results { columns, depths, got_in, listed, refused, sources, watching, withdrawn }
import ./helpers/tablets {
  land, land_typo_and_next_day, rename, run_a, run_b, run_c, set_mode, set_modified, sync,
}

test "a copy's runs get in when the original is started afresh" with scenarios {
  with_machine(() => {
    var process = start_watcher()
    land("today", [run_a, run_b])
    land("day1", [run_a, run_b])
    while_watcher_is(each(listening_or_off), edit process, () => sync("rig1/today.csv", [run_c]))
    expect sources()
      == ["0 3000 rig1/day1.csv 2", "3000 6000 rig1/day1.csv 3", "6000 9000 rig1/today.csv 2"]
    expect refused() == ["rig1/day1.csv 0 rig1/today.csv", "rig1/day1.csv 3000 rig1/today.csv"]
    expect got_in(process) == [
      `file="rig1/day1.csv" line=2 hole="H" from_mm=0 to_mm=3000`,
      `file="rig1/day1.csv" line=3 hole="H" from_mm=3000 to_mm=6000`,
    ]
  })
}

test "the runs that a typo kept out get in once it's mended" with scenarios {
  with_machine(() => {
    _ = start_watcher()
    land_typo_and_next_day()
    land("mon", [run_a, run_b])
    expect sources().size == 4 and refused().size == 2
    table = read_file("out/holes/H.csv") else ""
    expect table.ends_with("\n9000,12000,1500,600,50.0,20.0,85.0,55.0,rig1/tue.csv,3\n")
  })
}

test "a run stops waiting when its file is deleted, or is refused whole" with scenarios {
  with_machine(() => {
    _ = start_watcher()
    land_typo_and_next_day()
    is_deleted = each(true, false)
    if is_deleted { remove_file("drop/rig1/tue.csv") } else { write_file("drop/rig1/tue.csv", "a") }
    wait(1s)
    land("mon", [run_a, run_b])
    expect depths("H") == ["0 3000", "3000 6000"] and refused().size == 2 + Int(not is_deleted)
  })
}

test "runs wait over a restart, and the oldest file's get in first" with scenarios {
  with_machine(() => {
    process = start_watcher()
    land("a", ["H,0,9000,2900,2000"])
    land("z", [run_b])
    land("b", ["H,4000,7000,2900,2000", "H,7000,9000,1900,1000"])
    interrupt(process, each(:stopped, :killed, :power_cut))
    _ = start_watcher()
    land("a", [run_a])
    expect sources() == ["0 3000 rig1/a.csv 2", "3000 6000 rig1/z.csv 2", "7000 9000 rig1/b.csv 3"]
    expect columns("out/refusals.csv", ["overlaps_from_mm", "overlaps_to_mm"])
      == ["0 9000", "0 9000", "0 9000"]
  })
}

test "the rows of a file that has just landed go ahead of a waiting run" with scenarios {
  with_machine(() => {
    _ = start_watcher()
    land("a", ["H,0,9000,2900,2000"])
    land("b", [run_b])
    land("a", [run_a, "H,3000,5000,1900,1000"])
    expect sources() == ["0 3000 rig1/a.csv 2", "3000 5000 rig1/a.csv 3"] and refused().size == 1
    land("a", [run_a])
    expect sources() == ["0 3000 rig1/a.csv 2", "3000 6000 rig1/b.csv 2"] and refused().size == 1
  })
}

test "waiting runs go by their files' times and then paths, and not by when they landed"
    with scenarios {
  with_machine(() => {
    process = start_watcher()
    land("typo", ["H,0,9000,0,"])
    (seconds, winner) = each(([1, 2, 3], "c"), ([3, 2, 1], "b"), ([2, 2, 2], "a"), ([1, 2, 1], "b"))
    for at, name in ["c", "a", "b"] {
      sync(".upload", [run_b])
      set_modified("drop/.upload", seconds[at])
      rename(".upload", "rig1/{name}.csv")
      wait(1s)
    }

    if each(false, true) {
      interrupt(process, :stopped)
      _ = start_watcher()
    }

    land("typo", [])
    expect sources() == ["3000 6000 rig1/{winner}.csv 2"] and refused().size == 3
  })
}

type Absence = moved_out | folder_moved_out | unreadable | folder_unreadable

test "a run doesn't get in while its file is away or unreadable, and does once it's back"
    with scenarios {
  with_machine(() => {
    process = start_watcher()
    land("typo", ["H,0,6000,0,"])
    sync("rig2/b.csv", [run_b, run_c])
    wait(1s)
    absence = each(Absence.all)
    match absence {
      :moved_out => rename("rig2/b.csv", ".away")
      :folder_moved_out => rename("rig2", ".away")
      :unreadable => set_mode("drop/rig2/b.csv", 0)
      :folder_unreadable => set_mode("drop/rig2", 0)
    }

    wait(1s)
    land("typo", [run_a])
    expect depths("H") == ["0 3000", "6000 9000"]
    expect refused().size == if absence is :unreadable | :folder_unreadable { 2 } else { 1 }
    if each(false, true) {
      interrupt(process, :stopped)
      _ = start_watcher()
    }

    logged = refused()
    match absence {
      :moved_out => rename(".away", "rig2/b.csv")
      :folder_moved_out => rename(".away", "rig2")
      :unreadable => set_mode("drop/rig2/b.csv", 0o644)
      :folder_unreadable => set_mode("drop/rig2", 0o755)
    }

    wait(1s)
    expect depths("H") == ["0 3000", "3000 6000", "6000 9000"] and refused() == logged
  })
}

test "a run doesn't get in from a version that's being written over" with scenarios {
  with_machine(() => {
    process = start_watcher()
    land_typo_and_next_day()
    act(() => {
      file = io.open_to_write("drop/rig1/tue.csv")
      file.resize(0)
      land("mon", [run_a, run_b])
      expect depths("H") == ["0 3000", "3000 6000"]
      file.add(tablet_file(["H,6000,8000,0,"]))
    })

    wait(1s)
    expect depths("H") == ["0 3000", "3000 6000", "6000 8000"] and got_in(process).is_empty()
  })
}

test "a file that's held open doesn't keep its waiting runs out" with scenarios {
  with_machine(() => {
    _ = start_watcher()
    land_typo_and_next_day()
    act(() => {
      _file = io.open_to_write("drop/rig1/tue.csv")
      land("mon", [run_a, run_b])
      expect depths("H").size == 4
    })
  })
}

test "a slip in a good run lets a waiting typo in, which then keeps its place" with scenarios {
  with_machine(() => {
    process = start_watcher()
    land("a", ["H,0,3000,2900,"])
    land("b", ["H,300,6000,2900,"])
    land("a", ["H,0,3000,29oo,"])
    expect withdrawn(process)
      == [`file="rig1/a.csv" line=2 hole="H" from_mm=0 to_mm=3000 recovered_mm=2900 sound_mm=0`]
    expect got_in(process) == [`file="rig1/b.csv" line=2 hole="H" from_mm=300 to_mm=6000`]

    land("a", ["H,0,3000,2900,"])
    expect depths("H") == ["300 6000"] and refused().size == 3
    expect listed()
      == ["overlap,rig1/a.csv,2,H,0,3000,it overlaps an accepted run,300,6000,rig1/b.csv,2"]
  })
}

// The program wrote this before runs could wait. It had refused both of day1.csv's runs, and
// today.csv has since dropped the first, and then gone.
const old_ledger = `{"accepted":[{"run":{"hole":"H","depths":{"top":3000,"bottom":6000},`
  + `"recovered":2900,"sound":2000},"file":"rig1/today.csv","line":2}],"stamps":{"rig1/day1.csv":`
  + `{"sha256":"e97876e1e59e7becb7d7fdd3bea0b6b66f3bc252b35e21790a44b1cbb0e3a25e",`
  + `"modified":"1700000000000000000"}}}`

test "a run that a ledger from before waiting left out gets in at the start" with scenarios {
  with_machine(() => {
    sync("rig1/day1.csv", [run_a, run_b])
    set_modified("drop/rig1/day1.csv", 1_700_000_000)
    write_file("out/ledger.json", old_ledger)
    report = `info: run got in file="rig1/day1.csv" line=2 hole="H" from_mm=0 to_mm=3000`
    takeover = `info: run got in file="rig1/day1.csv" line=3 hole="H" from_mm=3000 to_mm=6000`
    expect catch_up() == "{watching}{report}\n{takeover}\n"
    expect catch_up() == watching
    expect sources() == ["0 3000 rig1/day1.csv 2", "3000 6000 rig1/day1.csv 3"]
    expect refused().is_empty()
  })
}
