// A file that's renamed takes over its runs as it lands.
import io
import server/scenarios { read_file, wait }
import ../samples { tablet_file }
import ./helpers/machine { act, catch_up, start_watcher, with_machine }
import ./helpers/results { columns, depths, refused, sources, table_rows }
import ./helpers/tablets { delete, land, rename, run_a, run_b, run_c, set_mode, sync }

test "a file that's renamed and added to takes over its runs, and can be corrected" with scenarios {
  with_machine(() => {
    _ = start_watcher()
    land("today", [run_a])
    delete("today")
    land("day1", [run_a, run_b])
    expect sources() == ["0 3000 rig1/day1.csv 2", "3000 6000 rig1/day1.csv 3"]
    land("day1", ["H,0,3000,2500,1000", run_b])
    table = read_file("out/holes/H.csv") else ""
    expect table.lines()[1] == "0,3000,2500,1000,83.3,33.3,83.3,33.3,rig1/day1.csv,2"
    expect refused().is_empty()
  })
}

test "a gone file's other runs stay in the way, until a header is saved under its name"
    with scenarios {
  with_machine(() => {
    _ = start_watcher()
    land("old", [run_a, run_b, run_c])
    delete("old")
    land("new", [run_a, "H,3000,6000,2500,1000"])
    expect sources()
      == ["0 3000 rig1/new.csv 2", "3000 6000 rig1/old.csv 3", "6000 9000 rig1/old.csv 4"]
    land("old", [])
    expect sources() == ["0 3000 rig1/new.csv 2", "3000 6000 rig1/new.csv 3"]
    expect columns("out/refusals.csv", ["file", "line", "overlaps_file", "overlaps_line"])
      == ["rig1/new.csv 3 rig1/old.csv 3"]
  })
}

test "two runs that count the same, but were logged differently, aren't the same run"
    with scenarios {
  with_machine(() => {
    _ = start_watcher()
    land("a", ["H,0,3000,3100,2000"])
    delete("a")
    land("b", ["H,0,3000,3200,2000"])
    expect refused() == ["rig1/b.csv 0 rig1/a.csv"]
    expect table_rows() == ["0,3000,3100,2000,100.0,66.7,100.0,66.7,rig1/a.csv,2"]
  })
}

test "a refused file that gets in under another name can be renamed back, and then corrected"
    with scenarios {
  with_machine(() => {
    _ = start_watcher()
    land("typo", ["A,0,15,0,"])
    land("a", ["A,10,20,0,"])

    // If it were there when the typo is mended, it would get in under its own name.
    rename("rig1/a.csv", "rig1/.aside")
    land("typo", ["A,0,10,0,"])

    for (from, to) in [(".aside", "b"), ("b.csv", "a")] {
      rename("rig1/{from}", "rig1/{to}.csv")
      wait(1s)
      expect columns("out/holes/A.csv", ["file"]) == ["rig1/typo.csv", "rig1/{to}.csv"]
    }

    sync("rig1/a.csv", ["A,10,25,0,"])
    wait(1s)
    expect depths("A") == ["0 10", "10 25"] and refused() == ["rig1/a.csv 10 rig1/typo.csv"]
  })
}

test "a file whose old name can't be looked up is judged again at the next start" with scenarios {
  with_machine(() => {
    sync("rig1/a.csv", ["A,0,3000,0,"])
    _ = catch_up()
    rename("rig1/a.csv", "rig2/b.csv")
    set_mode("drop/rig1", 0)
    _ = catch_up()
    expect refused() == ["rig2/b.csv 0 rig1/a.csv"]
    set_mode("drop/rig1", 0o755)
    _ = catch_up()
    expect columns("out/holes/A.csv", ["file"]) == ["rig2/b.csv"] and refused().size == 1
  })
}

test "two rigs' folders can swap names" with scenarios {
  with_machine(() => {
    sync("rig1/a.csv", ["A,0,3000,0,"])
    sync("rig2/a.csv", ["B,0,10,0,"])
    _ = catch_up()
    for (from, to) in [("rig1", "spare"), ("rig2", "rig1"), ("spare", "rig2")] { rename(from, to) }
    _ = catch_up()
    expect columns("out/holes/A.csv", ["file"]) == ["rig2/a.csv"]
    expect columns("out/holes/B.csv", ["file"]) == ["rig1/a.csv"] and refused().is_empty()
  })
}

test "a renamed file keeps its runs though its old name is used again" with scenarios {
  with_machine(() => {
    sync("rig1/today.csv", ["A,0,3000,0,"])
    _ = catch_up()
    rename("rig1/today.csv", "rig1/day1.csv")
    if each(false, true) { sync("rig1/day1.csv", ["A,0,3000,0,", "B,0,10,0,"]) }
    sync("rig1/today.csv", ["A,3000,6000,0,"])
    _ = catch_up()
    expect columns("out/holes/A.csv", ["to_mm", "file"])
      == ["3000 rig1/day1.csv", "6000 rig1/today.csv"]
    expect refused().is_empty()
  })
}

test "a renamed file keeps its runs while a new file is still being written under its old name"
    with scenarios {
  with_machine(() => {
    sync("rig1/today.csv", ["A,0,3000,0,"])
    _ = start_watcher()
    pause = each(0s, 100ms, 3s)
    act(() => {
      io.rename("drop/rig1/today.csv", "drop/rig1/day1.csv", durable: false)
      file = io.open_to_write("drop/rig1/today.csv", durable: false)
      wait(pause)
      file.add(tablet_file(["A,3000,6000,0,"]))
    })

    wait(1s)
    expect depths("A") == ["0 3000", "3000 6000"] and refused().is_empty()
  })
}
