// These tests run the real main on a simulated machine.
import file_details
import io
import random
import sim
import server/scenarios {
  CommandResult, HostProcess, power_loss, read_file, remove_file, run_command, set_disk_fault,
  start_command, wait, write_file,
}
import ./intake { Intake }
import ./model { Camp, HoleName, Name, Step }
import ./samples { tablet_file }
import ./scenarios/helpers/machine {
  Activity, Ending, act, catch_up, interrupt, land_slow_file, run_amid_faults, start_watcher,
  while_watcher_is, with_machine,
}
import ./scenarios/helpers/results {
  columns, depths, got_in, listed, logged_overlaps, refused, sources, summary, watching, withdrawn,
}
import ./scenarios/helpers/tablets {
  delete, land, land_typo_and_next_day, rename, run_a, run_b, run_c, sync,
}

test "files from two rigs make a table for each hole, and a log of refusals" with scenarios {
  with_machine(() => {
    sync("rig1/a.csv", ["A,0,3000,2900,1200 1200 80", "B,0,1500,1000,600 600"])
    sync("rig2/b.CSV", ["a,2999,6000,0,", "a,3000,4000,500,100 99"])
    _ = catch_up()
    expect read_file("out/holes/A.csv") == """
      \u{feff}from_mm,to_mm,recovered_mm,sound_mm,recovery_pct,rqd_pct,hole_recovery_pct,hole_rqd_pct,file,line
      0,3000,2900,2400,96.7,80.0,96.7,80.0,rig1/a.csv,2
      3000,4000,500,100,50.0,10.0,85.0,62.5,rig2/b.CSV,3

      """
    expect read_file("out/holes/B.csv") is none
    expect refused() == ["rig1/a.csv 0", "rig2/b.CSV 2999 rig1/a.csv"]
  })
}

test "it won't start without a drop folder, or with its tables inside that" with scenarios {
  with_machine(() => {
    expect run_command("nowhere out").exit_code == 1
    expect run_command(each("drop drop", "drop drop/out", "out/holes out")) == CommandResult {
      exit_code: 2,
      stderr: "core-intake: the tables in OUT/holes have to be apart from DROP\n",
    }
  })
}

test "a wrong command line exits with 2" with scenarios {
  with_machine(() => {
    expect run_command(each("drop", "drop out more")).exit_code == 2
  })
}

test "a restart remembers which run came first, and doesn't log a refusal again" with scenarios {
  with_machine(() => {
    sync("rig2/b.csv", ["A,0,3000,0,"])
    _ = catch_up()
    sync("rig1/a.csv", ["A,2000,5000,0,"])
    _ = catch_up()
    wait(1m)
    sync("rig2/b.csv", ["A,0,3000,0,", "A,3000,6000,0,"])
    _ = catch_up()
    remove_file("out/holes/A.csv")
    expect catch_up() == watching
    expect depths("A") == ["0 3000", "3000 6000"] and refused() == ["rig1/a.csv 2000 rig2/b.csv"]
  })
}

test "a damaged ledger stops the program, and isn't saved over" with scenarios {
  with_machine(() => {
    write_file("out/ledger.json", "[")
    sync("rig1/a.csv", ["A,0,3000,0,"])
    result = run_command("drop out")
    expect result.exit_code == 1 and result.stderr.contains("ledger.json is damaged")
    expect read_file("out/ledger.json") == "["
  })
}

test "the tables follow the files as they land, and as they're replaced" with scenarios {
  with_machine(() => {
    process = start_watcher()
    sync("rig1/a.csv", ["A,0,3000,0,", "AA,3000,6000,0,"])
    wait(1s)
    expect depths("A") == ["0 3000"] and depths("AA") == ["3000 6000"]

    sync("rig1/a.csv", ["A,0,3000,0,", "A,3000,6000,0,"])
    wait(1s)
    expect depths("A") == ["0 3000", "3000 6000"] and read_file("out/holes/AA.csv") is none
    expect refused().is_empty()

    table = read_file("out/holes/A.csv")
    sync("rig3/new.csv", ["A,5999,9000,0,"])
    wait(1s)
    expect read_file("out/holes/A.csv") == table and refused() == ["rig3/new.csv 5999 rig1/a.csv"]
    expect process.stderr().contains(`run refused file="rig3/new.csv" line=2 hole="A" from_mm=5999`)
  })
}

test "a second watcher can't use the same output folder" with scenarios {
  with_machine(() => {
    _ = start_watcher()
    expect run_command("drop out")
      == CommandResult { exit_code: 1, stderr: "core-intake: another watcher is using out\n" }
  })
}

// Starts the watcher on some new files amid faults: those in `replay`, or any if that's empty.
fn expect_nothing_lost(replay: Str) {
  sync("rig1/a.csv", ["A,0,3000,0,", "TYPO,3000,6000,0,"])
  sync("rig2/cleared.csv", ["A,9000,12000,0,"])
  _ = catch_up()
  remove_file("drop/rig2/cleared.csv")  // From here on, only the ledger knows its run.
  sync("rig1/a.csv", ["A,0,3000,0,", "A,3000,6000,0,", "B,0,10,0,"])
  sync("rig1/late.csv", ["A,8000,9001,0,"])
  _ = run_amid_faults(replay: replay)
  _ = catch_up()
  power_loss()
  expect depths("A") == ["0 3000", "3000 6000", "9000 12000"] and depths("B") == ["0 10"]
  expect read_file("out/holes/TYPO.csv") is none
  log = read_file("out/refusals.csv") else ""
  expect log.contains(
    "late.csv,2,A,8000,9001,it overlaps an accepted run,9000,12000,rig2/cleared.csv,2\n"
  )
}

test "a crash, a power cut or a failing disk loses no run and no refusal" with scenarios {
  with_machine(() => expect_nothing_lost(""))
}

test "a refusal isn't lost after the log's sync fails, and so does cutting it back" with scenarios {
  faults = "error(Disk.sync_yielding, 9, failed(other)), error(Disk.size, 1, failed(other)), "
    + "late_power_loss(after_failed_sync, 1)"
  with_machine(() => expect_nothing_lost(faults))
}

// Starts the watcher on a renamed file amid faults, and then lets it catch up.
fn expect_rename_survives(except: List<sim.FaultKind>) {
  sync("rig1/a.csv", ["A,0,3000,0,", "B,0,10,0,"])
  _ = catch_up()
  rename("rig1/a.csv", "rig2/b.csv")
  _ = run_amid_faults(except)
  _ = catch_up()
  power_loss()
  expect columns("out/holes/A.csv", ["to_mm", "file"]) == ["3000 rig2/b.csv"]
  expect columns("out/holes/B.csv", ["to_mm", "file"]) == ["10 rig2/b.csv"]
}

test "a renamed file gets its runs despite a crash, a power cut or a failing disk" with scenarios {
  with_machine(() => expect_rename_survives([]))
}

// A failing disk can get the file refused for a while, as unreadable or as a copy.
test "a crash or a power cut doesn't get a renamed file refused" with scenarios {
  with_machine(() => {
    expect_rename_survives([:error])
    expect refused().is_empty()
  })
}

test "a full disk stops the watcher with a message, and the next start catches up" with scenarios {
  with_machine(() => {
    sync("rig1/a.csv", ["A,0,3000,0,"])
    set_disk_fault(:full)
    result = run_command("drop out")
    expect result.exit_code == 1 and result.stderr.contains("core-intake: ")
    set_disk_fault(:ok)
    _ = catch_up()
    expect depths("A") == ["0 3000"]
  })
}

test "once a disk's errors have passed, a watcher that's still running catches up" with scenarios {
  sim.set_max_delay(10ms)  // Otherwise the watcher can be held up for longer than this waits.
  with_machine(() => {
    process = start_watcher()
    simulate(() => {
      sync("rig1/a.csv", ["A,0,3000,0,"])
      wait(1s)
    })

    if process.wait_for_exit(1s) is not none { _ = start_watcher() }
    sync("rig2/b.csv", ["B,0,10,0,"])
    wait(1s)
    expect depths("A") == ["0 3000"] and depths("B") == ["0 10"]
  })
}

test "through landings, renames, deletions and restarts, the files in OUT agree with the model" (
  seed: u64,
) with scenarios {
  with_machine(() => {
    var process = start_watcher(), camp = Camp {}, rng = random.new(seed)
    for step in model.long_story(seed, 25) {
      is_off = step is :restart or rng.below(4) == 0
      activity: Activity = if is_off { :off(Ending.all[rng.below(3)]) } else { :listening }
      logged_before = refused().size
      reported_before = if is_off { 0 } else { got_in(process).size }
      withdrawn_before = if is_off { 0 } else { withdrawn(process).size }
      _ = camp.apply(step)
      while_watcher_is(activity, edit process, () => act_out(step, camp))

      for hole in HoleName.all {
        table = read_file("out/holes/{hole.text()}.csv")
        expect (table is none) == camp.runs_in(hole).is_empty()
        if table is some(text) {
          expect text.lines()[1..].join("\n") == camp.table(hole).join("\n")
        }
      }

      expect columns("out/refusals.csv", ["file", "line"])[logged_before..].sorted()
        == camp.refused.map(refusal => refusal.text())
      expect_true_overlaps(camp, logged_before)

      // A takeover waits for 0.2 s, and so may the runs that there's room for.
      (with_room, taking_over) = (camp.got_in.map(report_of), camp.took_over.map(report_of))
      expect got_in(process)[reported_before..].sorted_by(report => taking_over.has(report))
        == with_room + taking_over
      expect withdrawn(process)[withdrawn_before..].sorted() == withdrawals(camp.withdrawn)
      expect listed() == camp.problems() and summary() == camp.summary()
    }
  })
}

fn report_of(run: model.Logged) -> Text {
  source = "file=\"{run.file.path()}\" line={run.line} hole=\"{run.row.hole.text()}\""
  "{source} from_mm={run.row.top()} to_mm={run.row.bottom()}"
}

fn withdrawals(runs: [model.Logged]) -> List<Text> {
  runs
    .map(run => "{report_of(run)} recovered_mm={run.row.recovered()} sound_mm={run.row.sound()}")
    .sorted()
}

// This doesn't say which of two overlapping runs wins, since the order of such changes is lost.
test "after many changes at once, a run is only left out for one that's in the tables" (seed: u64)
    with scenarios {
  with_machine(() => {
    var process = start_watcher(), camp = Camp {}, rng = random.new(seed)
    for burst in model.long_story(seed, 30).chunks(5) {
      is_paused = rng.below(2) == 0
      logged_before = refused().size
      withdrawn_before = if is_paused { withdrawn(process).size } else { 0 }
      (runs_before, ledger_before) = (accepted_runs(), runs_in_ledger())
      var landed = Set<Name>()
      while_watcher_is(if is_paused { :paused } else { :off(:stopped) }, edit process, () => {
        for step in burst {
          wait(1s)
          if camp.apply(step) is some(name) { _ = landed.add(name) }
          act_out(step, camp)
        }
      })

      expect_runs_accounted_for(camp, logged_before)
      expect_no_run_missing(camp)
      as_judged = Camp { files: camp.files, accepted: runs_in_ledger() }
      expect listed() == as_judged.problems() and summary() == as_judged.summary()
      expect withdrawn(process)[withdrawn_before..].sorted()
        == withdrawals(as_judged.missing(ledger_before))

      // A file that's still there as it was has lost no run to another.
      for name in camp.files.keys().filter(name => not landed.has(name)) {
        for run in runs_before.filter(run => run.starts_with(name.path())) {
          expect accepted_runs().has(run)
        }
      }
    }
  })
}

// The accepted runs, in the model's terms.
fn runs_in_ledger() -> List<model.Logged> {
  state = Intake.decode(read_file("out/ledger.json") else return [])
  state.ledger.holes.values().flat_map(hole => hole.entries).map(entry => {
    run = entry.run
    model.Logged {
      file: Name.all.first_where(name => name.path() == entry.file) else panic("no such file"),
      line: entry.line,
      row: model.Row {
        hole: HoleName.from_name(run.hole.lower_ascii()) else panic("no such hole"),
        place: run.depths.top / 100,
        is_long: run.depths.length() == 200,
        core: match (run.recovered > 100, run.sound > 0) {
          (false, true) => :sound
          (false, false) => :broken
          (true, true) => :sound_surplus
          (true, false) => :surplus
        },
        excuse: model.Excuse.all.first_where(
          excuse => excuse.uncored == entry.uncored and excuse.excess == entry.excess
        ) else panic("no such excuse"),
      },
    }
  })
}

// Each valid run that a file lists is in its hole's table, or overlaps a run that is.
fn expect_no_run_missing(camp: Camp) {
  for _, file in camp.files {
    :rows(rows) = file.contents else continue
    for row in rows.filter(row => row.core is not :too_much) {
      expect depths(row.hole.text()).any(run => {
        ends = run.words().map(word => word.to_int() else panic("depths are numbers"))
        ends[0] < row.bottom() and row.top() < ends[1]
      })
    }
  }
}

const place_columns: List<Str> = ["file", "line", "from_mm", "to_mm"]

fn accepted_runs() -> List<Text> {
  HoleName.all.flat_map(hole => columns("out/holes/{hole.text()}.csv", place_columns))
}

// Each new overlap in the log names a run in the tables, and each row of each file is in one or the
// other.
fn expect_runs_accounted_for(camp: Camp, first: Int) {
  accepted = accepted_runs()
  other: List<Str> = ["overlaps_file", "overlaps_line", "overlaps_from_mm", "overlaps_to_mm"]
  for run in columns("out/refusals.csv", other)[first..] {
    expect run.is_empty() or accepted.has(run)
  }

  logged = columns("out/refusals.csv", place_columns)
  for name, file in camp.files {
    :rows(rows) = file.contents else continue
    for at, row in rows {
      run = "{name.path()} {at + 2} {row.top()} {row.bottom()}"
      expect accepted.has(run) or logged.has(run)
    }
  }
}

// The model has already taken the step.
fn act_out(step: Step, camp: Camp) {
  match step {
    :save(name, contents) => write_file("drop/{name.path()}", contents.text())
    :duplicate(from, to) => save_again(from, to)
    :touch(name) => save_again(name, name)
    :change_excuses(name, _) => if camp.files.get(name) is some(file) and file.time == camp.time {
      write_file("drop/{name.path()}", file.contents.text())
    }
    :rename(from, to) => if from != to and read_file("drop/{from.path()}") is not none {
      rename(from.path(), to.path())
    }
    :rename_and_edit(from, to, _, _) => if read_file("drop/{from.path()}") is not none {
      remove_file("drop/{from.path()}")
      write_file("drop/{to.path()}", camp.files[to].contents.text())
    }
    :delete(name) => remove_file("drop/{name.path()}")
    :restart => {}
  }
}

fn save_again(from: Name, to: Name) {
  if read_file("drop/{from.path()}") is some(text) { write_file("drop/{to.path()}", text) }
}

// Each new overlap in the log gives the refused row's hole and depths, and an accepted run that
// shares a millimetre with it.
fn expect_true_overlaps(camp: Camp, first: Int) {
  names: List<Str> = [
    "file", "line", "hole", "from_mm", "to_mm",
    "overlaps_file", "overlaps_line", "overlaps_from_mm", "overlaps_to_mm",
  ]
  log = columns("out/refusals.csv", names)[first..]
  for refusal in camp.refused {
    some(row) = refusal.overlapping else continue
    start = "{refusal.text()} {row.hole.text()} {row.top()} {row.bottom()}"
    expect camp.in_the_way_of(row).any(
      run => log.has("{start} {run.file.path()} {run.line} {run.row.top()} {run.row.bottom()}")
    )
  }
}

test "a waiting run gets in despite a crash, a power cut or a failing disk" with scenarios {
  with_machine(() => {
    first = start_watcher()
    land_typo_and_next_day()
    interrupt(first, :stopped)
    land("mon", [run_a, run_b])
    _ = run_amid_faults()
    _ = catch_up()
    power_loss()
    expect depths("H") == ["0 3000", "3000 6000", "6000 9000", "9000 12000"]
  })
}

test "a disk error that passes doesn't stop a run waiting" with scenarios {
  sim.set_max_delay(10ms)  // Otherwise the watcher can be held up for longer than this waits.
  with_machine(() => {
    process = start_watcher()
    land_typo_and_next_day()
    act(() => io.sync_tree("drop"))
    simulate(() => land("mon", [run_a, run_b]))
    if process.wait_for_exit(1s) is not none { _ = start_watcher() }

    // A power cut may have undone the correction.
    land("mon", [run_a, run_b])
    expect depths("H") == ["0 3000", "3000 6000", "6000 9000", "9000 12000"]
  })
}

test "a crash, a power cut or a failing disk leaves the list and the summary whole, to be mended"
    with scenarios {
  with_machine(() => {
    land("a", [run_a, run_c])
    land("b", ["H,1,1,0,"])
    _ = catch_up()
    (list_before, summary_before) = (listed(), summary())
    delete("b")
    land("c", [run_b, run_b])

    // A failing disk can get a file refused for a while, which makes a third list.
    has_errors = each(false, true)
    _ = run_amid_faults(if has_errors { [] } else { [:error] })
    list_after: List<Text> = [
      "overlap,rig1/c.csv,3,H,3000,6000,it overlaps an accepted run,3000,6000,rig1/c.csv,2",
    ]
    summary_after: List<Text> = ["H,3,0,9000,9000,96.7,66.7,1"]
    power_loss()
    if not has_errors {
      expect listed() == list_before or listed() == list_after
      expect summary() == summary_before or summary() == summary_after
    }

    _ = catch_up()
    power_loss()
    expect listed() == list_after and summary() == summary_after
  })
}

test "a copy takes over despite a crash, a power cut or a failing disk" with scenarios {
  with_machine(() => {
    first = start_watcher()
    land("today", [run_a, run_b])
    land("day1", [run_b, run_a])
    interrupt(first, :stopped)
    delete("today")
    _ = run_amid_faults()
    _ = catch_up()
    power_loss()
    expect sources() == ["0 3000 rig1/day1.csv 3", "3000 6000 rig1/day1.csv 2"]
    expect listed().is_empty() and summary() == ["H,2,0,6000,6000,96.7,66.7,0"]
  })
}

fn move(from: Path, to: Path) { act(() => io.rename(from, to)) }

// Points a link at a folder in one step.
fn point(link: Path, folder: Path) {
  act(() => file_details.make_symlink(folder, "new-link"))
  move("new-link", link)
}

test "the watcher exits when the folder above DROP is renamed and DROP is made again"
    with scenarios {
  with_machine(() => {
    act(() => io.make_folders("camp/drop/rig1"))
    process = start_command("camp/drop out")
    write_file("camp/drop/rig1/a.csv", tablet_file(["A,0,10,5,"]))
    wait(1s)
    move("camp", "camp2026")
    write_file("camp/drop/rig1/b.csv", tablet_file(["B,0,10,5,"]))
    expect process.wait_for_exit(5s) == 1
    expect process.stderr().ends_with("core-intake: {replaced("camp/drop")}\n")

    _ = start_command("camp/drop out")
    wait(1s)
    expect depths("A") == ["0 10"] and depths("B") == ["0 10"] and refused().is_empty()
  })
}

fn replaced(path: Str) -> Text {
  "{path} is no longer the folder that the watcher started with"
}

test "the watcher exits when DROP is a link that's pointed elsewhere, though nothing lands"
    with scenarios {
  with_machine(() => {
    move("drop", "season1")
    act(() => io.make_folders("season2/rig1"))
    point("drop", "season1")
    process = start_watcher()
    write_file("season1/rig1/a.csv", tablet_file(["A,0,10,5,"]))
    wait(1s)
    table = read_file("out/holes/A.csv")

    point("drop", "season1")
    expect process.wait_for_exit(6s) is none
    point("drop", "season2")
    expect process.wait_for_exit(5s) == 1
    expect depths("A") == ["0 10"] and read_file("out/holes/A.csv") == table
  })
}

// The ways in which the path link/NAME, where link leads to camp, can stop leading to its folder.
type Swap = moved | removed | parent_moved | link_repointed | link_removed

// Swaps link/NAME, and makes an empty folder there if one is wanted.
fn swap_folder(name: Str, swap: Swap, is_remade: Bool) {
  match swap {
    :moved => move("camp/{name}", "aside")
    :removed => act(() => io.remove_tree("camp/{name}"))
    :parent_moved => move("camp", "aside")
    :link_repointed => point("link", "camp2")
    :link_removed => act(() => io.remove("link"))
  }

  parent: Path = match swap {
    :link_repointed => "camp2"
    :link_removed => "link"
    else => "camp"
  }

  if is_remade { act(() => io.make_folders("{parent}/{name}")) }
}

// What the watcher is doing when its folder is swapped.
type Errand = idle | about_to_read | waiting_for_a_sync | waiting_for_the_log

// Has the watcher accept a run in `drop`, and does `deed` while it's on its next errand.
fn during(errand: Errand, process: HostProcess, drop: Path, out: Path, deed: fn()) {
  act(() => {
    io.make_folders("{drop}/rig1")
    io.save("{drop}/rig1/a.csv", tablet_file([run_a]))
    wait(1s)
    match errand {
      :idle => deed()
      :about_to_read => {
        process.signal(:stop)
        io.save("{drop}/rig1/a.csv", tablet_file([run_b]))
        deed()
      }
      :waiting_for_a_sync => {
        stalled = io.open_to_write("{drop}/rig1/a.csv")
        stalled.add("\n")
        io.save("{drop}/rig1/b.csv", tablet_file([run_a]))
        wait(100ms)
        deed()
      }
      :waiting_for_the_log => {
        _lock = io.lock("{out}/refusals.csv")
        io.save("{drop}/rig1/b.csv", tablet_file([run_a]))
        wait(1s)
        deed()
      }
    }
  })
}

test "however and whenever DROP is swapped, the watcher exits, and reads nothing from the new one"
    with scenarios {
  with_machine(() => {
    act(() => io.make_folders("camp/drop"))
    point("link", "camp")
    process = start_command("link/drop out")
    (swap, is_remade) = (each(Swap.all), each(false, true))
    during(each(Errand.all), process, "camp/drop", "out", () => {
      swap_folder("drop", swap, is_remade)
      if is_remade {
        act(() => {
          io.make_folders("link/drop/rig1")
          io.save("link/drop/rig1/a.csv", tablet_file([run_c]))
        })
      }

      process.signal(:cont)
      expect process.wait_for_exit(5s) == 1
    })

    expect process.stderr().lines().last()?.contains("link/drop") == true
    expect depths("H") == ["0 3000"]
  })
}

test "a forgotten watcher exits when OUT is moved aside, and leaves the new one's results alone"
    with scenarios {
  with_machine(() => {
    first = start_watcher()
    land("a", ["A,0,10,5,"])
    act(() => io.make_folders("drop2/rig1"))
    move("out", "out2026")
    second = start_command("drop2 out")
    wait(1s)
    write_file("drop2/rig1/b.csv", tablet_file(["B,0,10,5,"]))
    wait(1s)
    remove_file("drop2/rig1/b.csv")
    wait(1s)
    land("c", ["C,0,10,5,"])
    expect first.wait_for_exit(1s) == 1 and second.exit_code() is none
    expect first.stderr().ends_with("core-intake: {replaced("out")}\n")
    expect depths("A").is_empty() and depths("B") == ["0 10"] and depths("C").is_empty()
    expect summary() == ["B,1,0,10,10,50.0,0.0,0"]

    interrupt(second, :stopped)
    _ = start_command("drop2 out")
    write_file("drop2/rig1/d.csv", tablet_file(["B,5,15,5,"]))
    wait(1s)
    expect listed() == ["overlap,rig1/d.csv,2,B,5,15,it overlaps an accepted run,0,10,rig1/b.csv,2"]
  })
}

test "however and whenever OUT is swapped, the watcher exits, and changes nothing in the new one"
    with scenarios {
  with_machine(() => {
    act(() => io.make_folders("camp/out"))
    point("link", "camp")
    process = start_command("drop link/out")
    (swap, is_remade) = (each(Swap.all), each(false, true))
    var others = List<Text>()
    during(each(Errand.all), process, "drop", "camp/out", () => {
      // Otherwise it may make its log again halfway through the removal, which then fails.
      if swap is :removed { process.signal(:stop) }
      swap_folder("out", swap, is_remade)
      if is_remade {
        act(() => {
          io.make_folders("link/out/holes")
          for name in ["holes/H", "refusals"] {
            io.Folder.open_to_edit("link/out").save("{name}.csv", "")
          }
        })
      }

      others = files_below("link/out")

      // This would have it write each of its files, and remove a table.
      if each(false, true) { sync("rig1/a.csv", ["J,0,10,5,", "J,5,15,5,"]) }
      process.signal(:cont)
      expect process.wait_for_exit(5s) == 1
    })

    expect process.stderr().lines().last()?.contains("link/out") == true
    expect files_below("link/out") == others
  })
}

// The name, size and number of each thing in a folder, and of the folder if it's there.
fn files_below(folder: Path) -> List<Text> {
  var found = List<Text>()
  act(() => {
    found.push("{(io.stat(folder) else return).inode}")
    for entry in io.walk(folder, _ => true) {
      found.push("{entry.name} {entry.stat.size} {entry.stat.inode}")
    }
  })

  found
}

test "links that stay inside OUT are followed" with scenarios {
  with_machine(() => {
    write_file("out/2027/log.csv", "")
    act(() => {
      file_details.make_symlink("2027", "out/holes")
      file_details.make_symlink("2027/log.csv", "out/refusals.csv")
    })

    _ = start_watcher()
    land("a", [run_a, run_a])
    expect columns("out/2027/H.csv", ["to_mm"]) == ["3000"]
    expect columns("out/2027/log.csv", ["line"]) == ["3"]
    land("a", [])
    expect read_file("out/2027/H.csv") is none
  })
}

test "a crash, a power cut or a failing disk doesn't lose the report of a withdrawn run"
    with scenarios {
  with_machine(() => {
    land("a", [run_a, run_b, "G,0,10,5,"])
    _ = catch_up()
    land("a", [run_a])
    var reports = withdrawn(run_amid_faults())
    expect depths("G").size + depths("H").size + reports.size >= 3
    reports.append(withdrawn(start_watcher()))
    expect Set.of(reports) == Set.of([
      `file="rig1/a.csv" line=3 hole="H" from_mm=3000 to_mm=6000 recovered_mm=2900 sound_mm=2000`,
      `file="rig1/a.csv" line=4 hole="G" from_mm=0 to_mm=10 recovered_mm=5 sound_mm=0`,
    ])
  })
}

test "of the files that land together, no new run is refused for one that came after it" (seed: u64)
    with scenarios {
  with_machine(() => {
    var process = start_watcher(), camp = Camp {}, rng = random.new(seed)
    activities: List<Activity> = [:off(:stopped), :paused, :held_up]
    land_slow_file()
    for _ in 0..8 {
      activity = activities[rng.below(3)]
      var names = copy Name.all[..]
      rng.shuffle(edit names)

      // One file may be gone meanwhile, so that its runs can be taken over.
      gone = if rng.below(3) == 0 { names.pop() } else { none }
      if gone is some(name) { take_step(:delete(name), edit camp) }

      // Only a watcher that's listening sees both versions of a file that's saved twice.
      if activity is :held_up { names.append(List.filled_by(2, _ => names[rng.below(2)])) }
      saves = model.any_saves(edit rng, camp, names)
      logged_before = logged_overlaps().size
      while_watcher_is(activity, edit process, () => save_together(saves))
      refusals = camp.land_together(saves)

      for hole in HoleName.all {
        table = read_file("out/holes/{hole.text()}.csv") else "\n"
        expect table.lines()[1..].join("\n") == camp.table(hole).join("\n")
      }

      expect listed() == camp.problems()
      log = logged_overlaps()[logged_before..]
        .filter(row => row.words().count() == 4 and not row.contains("slow"))
      expect log.size == refusals.size
      for (run, ahead) in refusals {
        start = "{run.file.path()} {run.line}"
        expect ahead.any(other => log.has("{start} {other.file.path()} {other.line}"))
      }

      if gone is some(name) { take_step(:save(name, :rows([])), edit camp) }
    }
  })
}

fn take_step(step: Step, edit camp: Camp) {
  _ = camp.apply(step)
  act_out(step, camp)
  wait(1s)
}

fn save_together(saves: [model.Save]) {
  act(() => {
    for save in saves {
      wait(100ms)
      io.Folder.open_to_edit("drop").save(save.name.path(), model.Contents.rows(save.rows).text())
    }

    wait(100ms)
  })
}
