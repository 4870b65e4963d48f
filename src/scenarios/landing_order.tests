// Files are judged in the order that they land.
import file_details
import io
import random
import system
import tasks
import server/scenarios { wait }
import ../samples { tablet_file }
import ./helpers/machine { act, catch_up, start_watcher, while_watcher_is, with_machine }
import ./helpers/results { columns, depths, listed_overlaps, logged_overlaps, refused, sources }
import ./helpers/tablets { rename, run_a, set_mode, sync, write_in_turn }

test "files that landed while the watcher was off are judged oldest first" with scenarios {
  with_machine(() => {
    (first, second) = each(("rig1/a.csv", "rig2/b.csv"), ("rig2/b.csv", "rig1/a.csv"))
    sync(first, ["A,0,3000,0,"])
    wait(1m)
    sync(second, ["A,2000,5000,0,"])
    _ = catch_up()
    expect depths("A") == ["0 3000"] and refused() == ["{second} 2000 {first}"]
  })
}

test "of two rigs that log the same depths at once, one is accepted and one refused"
    with scenarios {
  with_machine(() => {
    _ = start_watcher()
    _ = tasks.map_index(2, rig => sync("rig{rig + 1}/a.csv", ["A,0,3000,0,"]))
    wait(1s)
    expect depths("A") == ["0 3000"] and refused().size == 1
  })
}

test "a slow sync that began first doesn't displace a file that landed before it" with scenarios {
  with_machine(() => {
    process = start_watcher()
    act(() => {
      slow = io.open_to_write("drop/rig1/slow.csv")
      wait(1s)
      process.signal(:stop)
      write_in_turn("drop/rig2/quick.csv", tablet_file(["A,0,3000,0,"]))
      wait(1s)
      slow.add(tablet_file(["A,2000,5000,0,"]))
    })

    process.signal(:cont)
    wait(1s)
    expect depths("A") == ["0 3000"] and refused() == ["rig1/slow.csv 2000 rig2/quick.csv"]
  })
}

test "the files in a new folder are judged oldest first, and not by name" with scenarios {
  with_machine(() => {
    _ = start_watcher()
    sync(".new/shift9.csv", ["A,0,3000,0,"])
    wait(1m)
    sync(".new/shift10.csv", ["A,2000,5000,0,"])
    rename(".new", "rig3")
    wait(1s)
    expect depths("A") == ["0 3000"] and refused() == ["rig3/shift10.csv 2000 rig3/shift9.csv"]
  })
}

test "a later typo in a new folder doesn't beat an earlier good run" with scenarios {
  with_machine(() => {
    var process = start_watcher()
    while_watcher_is(:paused, edit process, () => {
      act(() => {
        io.make_folders("drop/rig2/day2")
        wait(1s)
        write_in_turn("drop/rig1/good.csv", tablet_file(["H,0,3000,2900,"]))
        wait(1s)
        write_in_turn("drop/rig2/day2/typo.csv", tablet_file(["H,2000,6000,2900,"]))
      })
    })

    expect depths("H") == ["0 3000"]
    expect logged_overlaps() == ["rig2/day2/typo.csv 2 rig1/good.csv 2"]
    expect listed_overlaps() == logged_overlaps()
  })
}

test "a file that's closed after a folder is moved in goes behind it, though it was written first"
    with scenarios {
  with_machine(() => {
    var process = start_watcher()
    while_watcher_is(:paused, edit process, () => {
      act(() => {
        slow = io.open_to_write("drop/rig1/slow.csv")
        slow.add(tablet_file([run_a]))
        wait(1s)
        sync(".new/quick.csv", [run_a])
        rename(".new", "rig3")
        wait(1s)
      })
    })

    expect logged_overlaps() == ["rig1/slow.csv 2 rig3/quick.csv 2"]
  })
}

test "a file that's saved twice keeps its first turn, unless the watcher is off" with scenarios {
  with_machine(() => {
    var process = start_watcher()
    is_off = each(false, true)
    while_watcher_is(if is_off { :off(:stopped) } else { :paused }, edit process, () => {
      act(() => {
        io.save("drop/rig1/a.csv", tablet_file(["H,0,3000,2900,"]))
        wait(1s)
        io.save("drop/rig1/b.csv", tablet_file(["H,3000,6000,2900,"]))
        wait(1s)
        io.save("drop/rig1/a.csv", tablet_file(["H,0,3000,2900,", "H,5000,8000,2900,"]))
      })
    })

    if is_off {
      expect sources() == ["0 3000 rig1/a.csv 2", "3000 6000 rig1/b.csv 2"]
      expect logged_overlaps() == ["rig1/a.csv 3 rig1/b.csv 2"]
    } else {
      expect sources() == ["0 3000 rig1/a.csv 2", "5000 8000 rig1/a.csv 3"]
      expect logged_overlaps() == ["rig1/b.csv 2 rig1/a.csv 3"]
    }
  })
}

type Manner =
  | written
  | begun_early  // it's opened before any file lands
  | renamed_in
  | linked_in
  | over_a_chmod  // it's written over a file whose mode is changed before any lands

// The folder that a file lands in.
type Destination =
  | watched
  | made_first
  | made_second
  | made_just_before
  | moved_in
  | moved_in_together  // with the files just before and after it, if they land this way too

data Landing { destination: Destination, manner: Manner }

// One whose order even a watcher that was off can tell, from the files' modification times.
type PlainLanding = Landing
  where (it.destination is :watched and it.manner is not :over_a_chmod)
    or (it.destination is :moved_in_together and it.manner is :written)

// One that works in any folder, and over a file that's already there.
type GeneralLanding = Landing
  where it.destination is not :moved_in_together and it.manner is not :begun_early | :linked_in

test "files are judged in the order that they land, however they come" (
  landings: [PlainLanding; 4],
  seed: u64,
) with scenarios {
  with_machine(() => {
    var process = start_watcher(), names = ["a", "b", "c", "d"], rng = random.new(seed)
    rng.shuffle(edit names)
    var landed = List<Text>()
    while_watcher_is(each(:listening, :paused, :off(:stopped)), edit process, () => {
      act(() => {
        landed = land_in_turn(names, landings, is_clock_behind: false)
      })
    })

    expect files_as_judged() == landed
  })
}

test "a busy watcher judges files in the order that they land, in old folders and new" (
  landings: [GeneralLanding; 5],
  is_clock_behind: Bool,
) with scenarios {
  with_machine(() => {
    names = ["e", "d", "c", "b", "a"]
    for name in names { sync("rig1/{name}.csv", []) }
    var process = start_watcher(), landed = List<Text>()
    while_watcher_is(:paused, edit process, () => {
      act(() => { landed = land_in_turn(names, landings, is_clock_behind) })
    })

    expect files_as_judged() == landed
  })
}

// The file whose run was accepted, and then those that were refused for it.
fn files_as_judged() -> List<Text> {
  columns("out/holes/H.csv", ["file"]) + columns("out/refusals.csv", ["file"])
}

// Lands the same run in each file, a second apart, and returns their paths in that order.
fn land_in_turn(names: [Str], landings: [Landing], is_clock_behind: Bool) -> List<Text> {
  drop = io.Folder.open_to_edit("drop")
  var begun = List<io.File>(), landed = List<Text>()
  for at, name in reverse names {
    if landings[at].manner is :begun_early { begun.push(drop.open_to_write("rig1/{name}.csv")) }
    if landings[at].manner is :over_a_chmod { set_mode("drop/rig1/{name}.csv", 0o600) }
  }

  for folder in ["rig2/first", "rig3"] { drop.make_folders(folder) }
  var upload = 0
  for at, Landing { destination, manner } in landings {
    wait(1s)
    folder: Text = match destination {
      :watched => "rig1"
      :made_first => "rig2/first"
      :made_second => "rig3/day1"
      :made_just_before => names[at]
      :moved_in | :moved_in_together => ".new{upload}"
    }

    // Some syncs keep the tablets' times, which may be far behind, or out of order.
    second = if destination is :watched { 100 - at } else { 200 + at }
    time = if is_clock_behind { system.FileTime.from_seconds(second) } else { none }
    path = "{folder}/{names[at]}.csv"
    drop.make_folders(folder)
    write_run(drop, path, manner, time, edit begun)
    landed.push(path.trim_prefix("."))

    is_shared =
      destination is :moved_in_together and landings.get(at + 1)?.destination == destination
    if folder.starts_with(".") and not is_shared {
      drop.rename(folder, folder.trim_prefix("."))
      upload += 1
    }
  }

  landed
}

// `begun` has the files that were opened early, with the next one last.
fn write_run(
  drop: io.Folder,
  path: Str,
  manner: Manner,
  time: system.FileTime?,
  edit begun: List<io.File>,
) {
  draft = if manner is :renamed_in | :linked_in { ".draft" } else { path }
  file = if manner is :begun_early {
    begun.pop() else panic("it was opened early")
  } else {
    drop.open_to_write(draft)
  }

  file.resize(0)
  file.add(tablet_file([run_a]))
  if time is not none { file_details.set_metadata(file, modified: time) }
  _ = take file
  if manner is :renamed_in { drop.rename(draft, path) }
  if manner is :linked_in {
    file_details.make_hard_link_in(drop, draft, path)
    drop.remove(draft)
  }
}
