// Runs the real main on a simulated machine. The scripts in test/ use a real one.
import io
import sim
import server/scenarios { HostProcess, main_host, power_loss, start_command, wait }
import ../../main
import ../../samples { tablet_file }
import ./tablets { land }

pub fn with_machine(scene: fn()) {
  scenarios.run(
    main.main,
    autostart: false,
    files: [("drop/rig1/.keep", ""), ("drop/rig2/.keep", "")],
    scene,
  )
}

// Does something to the machine's files.
pub fn act(deed: fn() fails io.Error) {
  main_host().run_function(() => deed() catch e { panic("{e}") })
}

pub fn start_watcher() -> HostProcess {
  process = start_command("drop out")
  wait(1s)
  process
}

// Runs the watcher for long enough to catch up, and returns what it logged.
pub fn catch_up() -> Text {
  process = start_watcher()
  process.signal(:term)
  expect process.wait_for_exit(1s) == 143
  process.stderr()
}

pub type Ending = stopped | killed | power_cut

pub fn interrupt(process: HostProcess, ending: Ending) {
  match ending {
    :stopped => process.signal(:term)
    :killed => process.signal(:kill)
    :power_cut => {
      act(() => io.sync_tree("drop"))
      power_loss()
    }
  }

  _ = process.wait_for_exit(1s)
}

// What the watcher is doing as files land.
pub type Activity =
  | listening
  | paused
  | held_up  // by an overlap with a stalled sync, for which `land_slow_file` has to come first
  | off(Ending)

pub const listening_or_off: List<Activity> = [
  :listening,
  :off(:stopped),
  :off(:killed),
  :off(:power_cut),
]

pub fn land_slow_file() { land("slow", ["Z,0,10,5,"]) }

// Does `deed` during an activity, and then gives the watcher a second to catch up. If it was off,
// `process` is then the one that has been started in its place.
pub fn while_watcher_is(activity: Activity, edit process: HostProcess, deed: fn()) {
  match activity {
    :listening => deed()
    :paused => {
      process.signal(:stop)
      deed()
      process.signal(:cont)
    }
    :held_up => act(() => {
      stalled = io.open_to_write("drop/rig1/slow.csv")
      stalled.add("\n")
      io.save("drop/rig1/overlap.csv", tablet_file(["Z,0,10,5,"]))
      deed()
      io.remove("drop/rig1/overlap.csv")
    })
    :off(ending) => {
      interrupt(process, ending)
      deed()
      process = start_command("drop out")
    }
  }

  wait(1s)
}

// Starts the watcher amid faults, and then kills it. The faults are those in `replay`, or if that's
// empty, any but those in `except`. They can't undo what has already landed.
pub fn run_amid_faults(except: List<sim.FaultKind> = [], replay: Str = "") -> HostProcess {
  act(() => io.sync_tree("drop"))
  simulate(except: except, replay: replay, () => {
    process = start_watcher()
    process.signal(:kill)
    _ = process.wait_for_exit(1m)
    process
  })
}
