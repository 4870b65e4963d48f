// Takes generated steps on the machine and in src/model.tests, and compares the two.
import io
import random
import server/scenarios { read_file, remove_file, wait, write_file }
import ../ledger_file
import ../model { Camp, HoleName, Name, Step }
import ./helpers/machine {
  Activity, Ending, act, land_slow_file, start_watcher, while_watcher_is, with_machine,
}
import ./helpers/results {
  columns, depths, got_in, listed, logged_overlaps, refused, summary, withdrawn,
}
import ./helpers/tablets { rename }

test "through landings, renames, deletions and restarts, the files in OUT agree with the model" (
  seed: u64,
) with scenarios {
  with_machine(() => {
    var process = start_watcher(), camp = Camp {}, rng = random.new(seed)
    for step in model.long_story(seed, 25) {
      is_off = step is :restart or rng.below(4) == 0
      activity: Activity = if is_off { :off(Ending.all[rng.below(3)]) } else { :listening }
      logged_before = refused().size
      reported_before = if is_off { 0 } else { got_in(process).size }
      withdrawn_before = if is_off { 0 } else { withdrawn(process).size }
      _ = camp.apply(step)
      while_watcher_is(activity, edit process, () => act_out(step, camp))

      for hole in HoleName.all {
        table = read_file("out/holes/{hole.text()}.csv")
        expect (table is none) == camp.runs_in(hole).is_empty()
        if table is some(text) {
          expect text.lines()[1..].join("\n") == camp.table(hole).join("\n")
        }
      }

      expect columns("out/refusals.csv", ["file", "line"])[logged_before..].sorted()
        == camp.refused.map(refusal => refusal.text())
      expect_true_overlaps(camp, logged_before)

      // A takeover waits for 0.2 s, and so may the runs that there's room for.
      (with_room, taking_over) = (camp.got_in.map(report_of), camp.took_over.map(report_of))
      expect got_in(process)[reported_before..].sorted_by(report => taking_over.has(report))
        == with_room + taking_over
      expect withdrawn(process)[withdrawn_before..].sorted() == withdrawals(camp.withdrawn)
      expect listed() == camp.problems() and summary() == camp.summary()
    }
  })
}

// This doesn't say which of two overlapping runs wins, since the order of such changes is lost.
test "after many changes at once, a run is only left out for one that's in the tables" (seed: u64)
    with scenarios {
  with_machine(() => {
    var process = start_watcher(), camp = Camp {}, rng = random.new(seed)
    for burst in model.long_story(seed, 30).chunks(5) {
      is_paused = rng.below(2) == 0
      logged_before = refused().size
      withdrawn_before = if is_paused { withdrawn(process).size } else { 0 }
      (runs_before, ledger_before) = (accepted_runs(), runs_in_ledger())
      var landed = Set<Name>()
      while_watcher_is(if is_paused { :paused } else { :off(:stopped) }, edit process, () => {
        for step in burst {
          wait(1s)
          if camp.apply(step) is some(name) { _ = landed.add(name) }
          act_out(step, camp)
        }
      })

      expect_runs_accounted_for(camp, logged_before)
      expect_no_run_missing(camp)
      as_judged = Camp { files: camp.files, accepted: runs_in_ledger() }
      expect listed() == as_judged.problems() and summary() == as_judged.summary()
      expect withdrawn(process)[withdrawn_before..].sorted()
        == withdrawals(as_judged.missing(ledger_before))

      // A file that's still there as it was has lost no run to another.
      for name in camp.files.keys().filter(name => not landed.has(name)) {
        for run in runs_before.filter(run => run.starts_with(name.path())) {
          expect accepted_runs().has(run)
        }
      }
    }
  })
}

test "of the files that land together, no new run is refused for one that came after it" (seed: u64)
    with scenarios {
  with_machine(() => {
    var process = start_watcher(), camp = Camp {}, rng = random.new(seed)
    activities: List<Activity> = [:off(:stopped), :paused, :held_up]
    land_slow_file()
    for _ in 0..8 {
      activity = activities[rng.below(3)]
      var names = copy Name.all[..]
      rng.shuffle(edit names)

      // One file may be gone meanwhile, so that its runs can be taken over.
      gone = if rng.below(3) == 0 { names.pop() } else { none }
      if gone is some(name) { take_step(:delete(name), edit camp) }

      // Only a watcher that's listening sees both versions of a file that's saved twice.
      if activity is :held_up { names.append(List.filled_by(2, _ => names[rng.below(2)])) }
      saves = model.any_saves(edit rng, camp, names)
      logged_before = logged_overlaps().size
      while_watcher_is(activity, edit process, () => save_together(saves))
      refusals = camp.land_together(saves)

      for hole in HoleName.all {
        table = read_file("out/holes/{hole.text()}.csv") else "\n"
        expect table.lines()[1..].join("\n") == camp.table(hole).join("\n")
      }

      expect listed() == camp.problems()
      log = logged_overlaps()[logged_before..]
        .filter(row => row.words().count() == 4 and not row.contains("slow"))
      expect log.size == refusals.size
      for (run, ahead) in refusals {
        start = "{run.file.path()} {run.line}"
        expect ahead.any(other => log.has("{start} {other.file.path()} {other.line}"))
      }

      if gone is some(name) { take_step(:save(name, :rows([])), edit camp) }
    }
  })
}

// The model has already taken the step.
fn act_out(step: Step, camp: Camp) {
  match step {
    :save(name, contents) => write_file("drop/{name.path()}", contents.text())
    :duplicate(from, to) => save_again(from, to)
    :touch(name) => save_again(name, name)
    :change_excuses(name, _) => if camp.files.get(name) is some(file) and file.time == camp.time {
      write_file("drop/{name.path()}", file.contents.text())
    }
    :rename(from, to) => if from != to and read_file("drop/{from.path()}") is not none {
      rename(from.path(), to.path())
    }
    :rename_and_edit(from, to, _, _) => if read_file("drop/{from.path()}") is not none {
      remove_file("drop/{from.path()}")
      write_file("drop/{to.path()}", camp.files[to].contents.text())
    }
    :delete(name) => remove_file("drop/{name.path()}")
    :restart => {}
  }
}

fn save_again(from: Name, to: Name) {
  if read_file("drop/{from.path()}") is some(text) { write_file("drop/{to.path()}", text) }
}

fn take_step(step: Step, edit camp: Camp) {
  _ = camp.apply(step)
  act_out(step, camp)
  wait(1s)
}

fn save_together(saves: [model.Save]) {
  act(() => {
    for save in saves {
      wait(100ms)
      io.Folder.open_to_edit("drop").save(save.name.path(), model.Contents.rows(save.rows).text())
    }

    wait(100ms)
  })
}

fn report_of(run: model.Logged) -> Text {
  source = "file=\"{run.file.path()}\" line={run.line} hole=\"{run.row.hole.text()}\""
  "{source} from_mm={run.row.top()} to_mm={run.row.bottom()}"
}

fn withdrawals(runs: [model.Logged]) -> List<Text> {
  runs
    .map(run => "{report_of(run)} recovered_mm={run.row.recovered()} sound_mm={run.row.sound()}")
    .sorted()
}

// The accepted runs, in the model's terms.
fn runs_in_ledger() -> List<model.Logged> {
  state = ledger_file.decode(read_file("out/ledger.json") else return [])
  state.ledger.holes.values().flat_map(hole => hole.entries).map(entry => {
    run = entry.run
    model.Logged {
      file: Name.all.first_where(name => name.path() == entry.file) else panic("no such file"),
      line: entry.line,
      row: model.Row {
        hole: HoleName.from_name(run.hole.lower_ascii()) else panic("no such hole"),
        place: run.depths.top / 100,
        is_long: run.depths.length() == 200,
        core: match (run.recovered > 100, run.sound > 0) {
          (false, true) => :sound
          (false, false) => :broken
          (true, true) => :sound_surplus
          (true, false) => :surplus
        },
        excuse: model.Excuse.all.first_where(
          excuse => excuse.uncored == entry.uncored and excuse.excess == entry.excess
        ) else panic("no such excuse"),
      },
    }
  })
}

const place_columns: List<Str> = ["file", "line", "from_mm", "to_mm"]

fn accepted_runs() -> List<Text> {
  HoleName.all.flat_map(hole => columns("out/holes/{hole.text()}.csv", place_columns))
}

// Each valid run that a file lists is in its hole's table, or overlaps a run that is.
fn expect_no_run_missing(camp: Camp) {
  for _, file in camp.files {
    :rows(rows) = file.contents else continue
    for row in rows.filter(row => row.core is not :too_much) {
      expect depths(row.hole.text()).any(run => {
        ends = run.words().map(word => word.to_int() else panic("depths are numbers"))
        ends[0] < row.bottom() and row.top() < ends[1]
      })
    }
  }
}

// Each new overlap in the log names a run in the tables, and each row of each file is in one or the
// other.
fn expect_runs_accounted_for(camp: Camp, first: Int) {
  accepted = accepted_runs()
  other: List<Str> = ["overlaps_file", "overlaps_line", "overlaps_from_mm", "overlaps_to_mm"]
  for run in columns("out/refusals.csv", other)[first..] {
    expect run.is_empty() or accepted.has(run)
  }

  logged = columns("out/refusals.csv", place_columns)
  for name, file in camp.files {
    :rows(rows) = file.contents else continue
    for at, row in rows {
      run = "{name.path()} {at + 2} {row.top()} {row.bottom()}"
      expect accepted.has(run) or logged.has(run)
    }
  }
}

// Each new overlap in the log gives the refused row's hole and depths, and an accepted run that
// shares a millimetre with it.
fn expect_true_overlaps(camp: Camp, first: Int) {
  names: List<Str> = [
    "file", "line", "hole", "from_mm", "to_mm",
    "overlaps_file", "overlaps_line", "overlaps_from_mm", "overlaps_to_mm",
  ]
  log = columns("out/refusals.csv", names)[first..]
  for refusal in camp.refused {
    some(row) = refusal.overlapping else continue
    start = "{refusal.text()} {row.hole.text()} {row.top()} {row.bottom()}"
    expect camp.in_the_way_of(row).any(
      run => log.has("{start} {run.file.path()} {run.line} {run.row.top()} {run.row.bottom()}")
    )
  }
}
