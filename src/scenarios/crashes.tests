// Crashes, power cuts and disk errors.
import io
import sim
import server/scenarios { power_loss, read_file, remove_file, run_command, set_disk_fault, wait }
import ./helpers/machine { act, catch_up, interrupt, run_amid_faults, start_watcher, with_machine }
import ./helpers/results { columns, depths, listed, refused, sources, summary, withdrawn }
import ./helpers/tablets { delete, land, land_typo_and_next_day, rename, run_a, run_b, run_c, sync }

// Starts the watcher on some new files amid faults: those in `replay`, or any if that's empty.
fn expect_nothing_lost(replay: Str) {
  sync("rig1/a.csv", ["A,0,3000,0,", "TYPO,3000,6000,0,"])
  sync("rig2/cleared.csv", ["A,9000,12000,0,"])
  _ = catch_up()
  remove_file("drop/rig2/cleared.csv")  // From here on, only the ledger knows its run.
  sync("rig1/a.csv", ["A,0,3000,0,", "A,3000,6000,0,", "B,0,10,0,"])
  sync("rig1/late.csv", ["A,8000,9001,0,"])
  _ = run_amid_faults(replay: replay)
  _ = catch_up()
  power_loss()
  expect depths("A") == ["0 3000", "3000 6000", "9000 12000"] and depths("B") == ["0 10"]
  expect read_file("out/holes/TYPO.csv") is none
  log = read_file("out/refusals.csv") else ""
  expect log.contains(
    "late.csv,2,A,8000,9001,it overlaps an accepted run,9000,12000,rig2/cleared.csv,2\n"
  )
}

test "a crash, a power cut or a failing disk loses no run and no refusal" with scenarios {
  with_machine(() => expect_nothing_lost(""))
}

test "a refusal isn't lost after the log's sync fails, and so does cutting it back" with scenarios {
  faults = "error(Disk.sync_yielding, 9, failed(other)), error(Disk.size, 1, failed(other)), "
    + "late_power_loss(after_failed_sync, 1)"
  with_machine(() => expect_nothing_lost(faults))
}

// Starts the watcher on a renamed file amid faults, and then lets it catch up.
fn expect_rename_survives(except: List<sim.FaultKind>) {
  sync("rig1/a.csv", ["A,0,3000,0,", "B,0,10,0,"])
  _ = catch_up()
  rename("rig1/a.csv", "rig2/b.csv")
  _ = run_amid_faults(except)
  _ = catch_up()
  power_loss()
  expect columns("out/holes/A.csv", ["to_mm", "file"]) == ["3000 rig2/b.csv"]
  expect columns("out/holes/B.csv", ["to_mm", "file"]) == ["10 rig2/b.csv"]
}

test "a renamed file gets its runs despite a crash, a power cut or a failing disk" with scenarios {
  with_machine(() => expect_rename_survives([]))
}

// A failing disk can get the file refused for a while, as unreadable or as a copy.
test "a crash or a power cut doesn't get a renamed file refused" with scenarios {
  with_machine(() => {
    expect_rename_survives([:error])
    expect refused().is_empty()
  })
}

test "a waiting run gets in despite a crash, a power cut or a failing disk" with scenarios {
  with_machine(() => {
    first = start_watcher()
    land_typo_and_next_day()
    interrupt(first, :stopped)
    land("mon", [run_a, run_b])
    _ = run_amid_faults()
    _ = catch_up()
    power_loss()
    expect depths("H") == ["0 3000", "3000 6000", "6000 9000", "9000 12000"]
  })
}

test "a copy takes over despite a crash, a power cut or a failing disk" with scenarios {
  with_machine(() => {
    first = start_watcher()
    land("today", [run_a, run_b])
    land("day1", [run_b, run_a])
    interrupt(first, :stopped)
    delete("today")
    _ = run_amid_faults()
    _ = catch_up()
    power_loss()
    expect sources() == ["0 3000 rig1/day1.csv 3", "3000 6000 rig1/day1.csv 2"]
    expect listed().is_empty() and summary() == ["H,2,0,6000,6000,96.7,66.7,0"]
  })
}

test "a crash, a power cut or a failing disk doesn't lose the report of a withdrawn run"
    with scenarios {
  with_machine(() => {
    land("a", [run_a, run_b, "G,0,10,5,"])
    _ = catch_up()
    land("a", [run_a])
    var reports = withdrawn(run_amid_faults())
    expect depths("G").size + depths("H").size + reports.size >= 3
    reports.append(withdrawn(start_watcher()))
    expect Set.of(reports) == Set.of([
      `file="rig1/a.csv" line=3 hole="H" from_mm=3000 to_mm=6000 recovered_mm=2900 sound_mm=2000`,
      `file="rig1/a.csv" line=4 hole="G" from_mm=0 to_mm=10 recovered_mm=5 sound_mm=0`,
    ])
  })
}

test "a crash, a power cut or a failing disk leaves the list and the summary whole, to be mended"
    with scenarios {
  with_machine(() => {
    land("a", [run_a, run_c])
    land("b", ["H,1,1,0,"])
    _ = catch_up()
    (list_before, summary_before) = (listed(), summary())
    delete("b")
    land("c", [run_b, run_b])

    // A failing disk can get a file refused for a while, which makes a third list.
    has_errors = each(false, true)
    _ = run_amid_faults(if has_errors { [] } else { [:error] })
    list_after: List<Text> = [
      "overlap,rig1/c.csv,3,H,3000,6000,it overlaps an accepted run,3000,6000,rig1/c.csv,2",
    ]
    summary_after: List<Text> = ["H,3,0,9000,9000,96.7,66.7,1"]
    power_loss()
    if not has_errors {
      expect listed() == list_before or listed() == list_after
      expect summary() == summary_before or summary() == summary_after
    }

    _ = catch_up()
    power_loss()
    expect listed() == list_after and summary() == summary_after
  })
}

test "a full disk stops the watcher with a message, and the next start catches up" with scenarios {
  with_machine(() => {
    sync("rig1/a.csv", ["A,0,3000,0,"])
    set_disk_fault(:full)
    result = run_command("drop out")
    expect result.exit_code == 1 and result.stderr.contains("core-intake: ")
    set_disk_fault(:ok)
    _ = catch_up()
    expect depths("A") == ["0 3000"]
  })
}

test "once a disk's errors have passed, a watcher that's still running catches up" with scenarios {
  sim.set_max_delay(10ms)  // Otherwise the watcher can be held up for longer than this waits.
  with_machine(() => {
    process = start_watcher()
    simulate(() => {
      sync("rig1/a.csv", ["A,0,3000,0,"])
      wait(1s)
    })

    if process.wait_for_exit(1s) is not none { _ = start_watcher() }
    sync("rig2/b.csv", ["B,0,10,0,"])
    wait(1s)
    expect depths("A") == ["0 3000"] and depths("B") == ["0 10"]
  })
}

test "a disk error that passes doesn't stop a run waiting" with scenarios {
  sim.set_max_delay(10ms)  // Otherwise the watcher can be held up for longer than this waits.
  with_machine(() => {
    process = start_watcher()
    land_typo_and_next_day()
    act(() => io.sync_tree("drop"))
    simulate(() => land("mon", [run_a, run_b]))
    if process.wait_for_exit(1s) is not none { _ = start_watcher() }

    // A power cut may have undone the correction.
    land("mon", [run_a, run_b])
    expect depths("H") == ["0 3000", "3000 6000", "6000 9000", "9000 12000"]
  })
}
