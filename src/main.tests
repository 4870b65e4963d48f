// These tests run the real main on a simulated machine. The scripts in test/ use a real one.
import csv
import server/scenarios { CommandResult, read_file, remove_file, run_command, wait, write_file }
import ./samples { tablet_file }

fn with_machine(scene: fn()) {
  scenarios.run(
    main,
    autostart: false,
    files: [("drop/rig1/.keep", ""), ("drop/rig2/.keep", "")],
    scene,
  )
}

fn sync(file: Str, rows: [Str]) { write_file("drop/{file}", tablet_file(rows)) }

// Some columns of an output file, with one text for each row. A missing file has no rows.
fn columns(path: Str, names: [Str]) -> List<Text> {
  text = read_file(path) else return []
  var reader = csv.named_reader(text, ','), rows = List<Text>()
  while reader.next() {
    rows.push(names.map(name => reader.get(name) else panic("no such column")).join(" ").trim())
  }

  rows
}

fn depths(hole: Str) -> List<Text> { columns("out/holes/{hole}.csv", ["from_mm", "to_mm"]) }

fn refused() -> List<Text> {
  columns("out/refusals.csv", ["file", "from_mm", "overlaps_file"])
}

test "files from two rigs make a table for each hole, and a log of refusals" with scenarios {
  with_machine(() => {
    sync("rig1/a.csv", ["A,0,3000,2900,1200 1200 80", "B,0,1500,1000,600 600"])
    sync("rig2/b.CSV", ["a,2999,6000,0,", "a,3000,4000,500,100 99"])
    expect run_command("drop out").exit_code == 0
    expect read_file("out/holes/A.csv") == """
      \u{feff}from_mm,to_mm,recovered_mm,sound_mm,recovery_pct,rqd_pct,hole_recovery_pct,hole_rqd_pct,file,line
      0,3000,2900,2400,96.7,80.0,96.7,80.0,rig1/a.csv,2
      3000,4000,500,100,50.0,10.0,85.0,62.5,rig2/b.CSV,3

      """
    expect read_file("out/holes/B.csv") is none
    expect refused() == ["rig1/a.csv 0", "rig2/b.CSV 2999 rig1/a.csv"]
  })
}

test "temporary files, old versions and other kinds of file are ignored" with scenarios {
  with_machine(() => {
    for name in [".a.csv", "~$a.csv", "a.csv~", "a.csv.part", ".stversions/a.csv", "box.jpg"] {
      sync("rig1/{name}", ["A,0,10,0,"])
    }

    expect run_command("drop out") == CommandResult {}
    expect depths("A").is_empty() and refused().is_empty()
  })
}

test "it won't start without a drop folder, or with its tables inside that" with scenarios {
  with_machine(() => {
    expect run_command("nowhere out").exit_code == 1
    expect run_command(each("drop drop", "drop drop/out", "out/holes out")) == CommandResult {
      exit_code: 2,
      stderr: "core-intake: the tables in OUT/holes have to be apart from DROP\n",
    }
  })
}

test "a restart remembers which run came first, and doesn't log a refusal again" with scenarios {
  with_machine(() => {
    sync("rig2/b.csv", ["A,0,3000,0,"])
    _ = run_command("drop out")
    sync("rig1/a.csv", ["A,2000,5000,0,"])
    _ = run_command("drop out")
    wait(1m)
    sync("rig2/b.csv", ["A,0,3000,0,", "A,3000,6000,0,"])
    _ = run_command("drop out")
    remove_file("out/holes/A.csv")
    expect run_command("drop out") == CommandResult {}
    expect depths("A") == ["0 3000", "3000 6000"] and refused() == ["rig1/a.csv 2000 rig2/b.csv"]
  })
}

test "a damaged ledger stops the program, and isn't saved over" with scenarios {
  with_machine(() => {
    write_file("out/ledger.json", "[")
    sync("rig1/a.csv", ["A,0,3000,0,"])
    result = run_command("drop out")
    expect result.exit_code == 1 and result.stderr.contains("ledger.json is damaged")
    expect read_file("out/ledger.json") == "["
  })
}
