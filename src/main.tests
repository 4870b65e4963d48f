// The main job from end to end, the command line and what stops a start. The other subjects that
// run the whole program each have a file in scenarios/.
import server/scenarios {
  CommandResult, read_file, remove_file, run_command, start_command, wait, write_file,
}
import ./scenarios/helpers/machine { catch_up, start_watcher, with_machine }
import ./scenarios/helpers/results { depths, refused, watching }
import ./scenarios/helpers/tablets { land, sync }

test "files from two rigs make a table for each hole, and a log of refusals" with scenarios {
  with_machine(() => {
    sync("rig1/a.csv", ["A,0,3000,2900,1200 1200 80", "B,0,1500,1000,600 600"])
    sync("rig2/b.CSV", ["a,2999,6000,0,", "a,3000,4000,500,100 99"])
    _ = catch_up()
    expect read_file("out/holes/A.csv") == """
      \u{feff}from_mm,to_mm,recovered_mm,sound_mm,recovery_pct,rqd_pct,hole_recovery_pct,hole_rqd_pct,file,line
      0,3000,2900,2400,96.7,80.0,96.7,80.0,rig1/a.csv,2
      3000,4000,500,100,50.0,10.0,85.0,62.5,rig2/b.CSV,3

      """
    expect read_file("out/holes/B.csv") is none
    expect refused() == ["rig1/a.csv 0", "rig2/b.CSV 2999 rig1/a.csv"]
  })
}

test "the tables follow the files as they land, and as they're replaced" with scenarios {
  with_machine(() => {
    process = start_watcher()
    sync("rig1/a.csv", ["A,0,3000,0,", "AA,3000,6000,0,"])
    wait(1s)
    expect depths("A") == ["0 3000"] and depths("AA") == ["3000 6000"]

    sync("rig1/a.csv", ["A,0,3000,0,", "A,3000,6000,0,"])
    wait(1s)
    expect depths("A") == ["0 3000", "3000 6000"] and read_file("out/holes/AA.csv") is none
    expect refused().is_empty()

    table = read_file("out/holes/A.csv")
    sync("rig3/new.csv", ["A,5999,9000,0,"])
    wait(1s)
    expect read_file("out/holes/A.csv") == table and refused() == ["rig3/new.csv 5999 rig1/a.csv"]
    expect process.stderr().contains(`run refused file="rig3/new.csv" line=2 hole="A" from_mm=5999`)
  })
}

test "a restart remembers which run came first, and doesn't log a refusal again" with scenarios {
  with_machine(() => {
    sync("rig2/b.csv", ["A,0,3000,0,"])
    _ = catch_up()
    sync("rig1/a.csv", ["A,2000,5000,0,"])
    _ = catch_up()
    wait(1m)
    sync("rig2/b.csv", ["A,0,3000,0,", "A,3000,6000,0,"])
    _ = catch_up()
    remove_file("out/holes/A.csv")
    expect catch_up() == watching
    expect depths("A") == ["0 3000", "3000 6000"] and refused() == ["rig1/a.csv 2000 rig2/b.csv"]
  })
}

test "DROP may be inside OUT, and each CSV file there has one byte-order mark" with scenarios {
  with_machine(() => {
    _ = start_command("drop .")
    wait(1s)
    for _ in 0..2 { land("a", ["ñu 1,0,10,5,", "ÑU 1,5,15,5,"]) }
    for (path, rows) in [
      ("holes/%C3%91U%201.csv", 1),
      ("refusals.csv", 2),
      ("problems.csv", 1),
      ("summary.csv", 1),
    ] {
      text = read_file(path) else ""
      expect text.starts_with("\u{feff}") and text.count("\u{feff}") == 1
      expect text.lines().size == 1 + rows
    }

    expect read_file("summary.csv")?.ends_with("\nÑU 1,1,0,10,10,50.0,0.0,1\n") == true
  })
}

test "a wrong command line exits with 2" with scenarios {
  with_machine(() => {
    expect run_command(each("drop", "drop out more")).exit_code == 2
  })
}

test "it won't start without a drop folder, or with its tables inside that" with scenarios {
  with_machine(() => {
    expect run_command("nowhere out").exit_code == 1
    expect run_command(each("drop drop", "drop drop/out", "out/holes out")) == CommandResult {
      exit_code: 2,
      stderr: "core-intake: the tables in OUT/holes have to be apart from DROP\n",
    }
  })
}

test "a second watcher can't use the same output folder" with scenarios {
  with_machine(() => {
    _ = start_watcher()
    expect run_command("drop out")
      == CommandResult { exit_code: 1, stderr: "core-intake: another watcher is using out\n" }
  })
}

test "a damaged ledger stops the program, and isn't saved over" with scenarios {
  with_machine(() => {
    write_file("out/ledger.json", "[")
    sync("rig1/a.csv", ["A,0,3000,0,"])
    result = run_command("drop out")
    expect result.exit_code == 1 and result.stderr.contains("ledger.json is damaged")
    expect read_file("out/ledger.json") == "["
  })
}
