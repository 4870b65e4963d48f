// The watcher exits once DROP's or OUT's path leads to another folder.
import file_details
import io
import server/scenarios { HostProcess, read_file, remove_file, start_command, wait, write_file }
import ../samples { tablet_file }
import ./helpers/machine { act, interrupt, start_watcher, with_machine }
import ./helpers/results { columns, depths, listed, refused, summary }
import ./helpers/tablets { land, run_a, run_b, run_c, sync }

fn move(from: Path, to: Path) { act(() => io.rename(from, to)) }

// Points a link at a folder in one step.
fn point(link: Path, folder: Path) {
  act(() => file_details.make_symlink(folder, "new-link"))
  move("new-link", link)
}

fn replaced(path: Str) -> Text {
  "{path} is no longer the folder that the watcher started with"
}

// The ways in which the path link/NAME, where link leads to camp, can stop leading to its folder.
type Swap = moved | removed | parent_moved | link_repointed | link_removed

// Swaps link/NAME, and makes an empty folder there if one is wanted.
fn swap_folder(name: Str, swap: Swap, is_remade: Bool) {
  match swap {
    :moved => move("camp/{name}", "aside")
    :removed => act(() => io.remove_tree("camp/{name}"))
    :parent_moved => move("camp", "aside")
    :link_repointed => point("link", "camp2")
    :link_removed => act(() => io.remove("link"))
  }

  parent: Path = match swap {
    :link_repointed => "camp2"
    :link_removed => "link"
    else => "camp"
  }

  if is_remade { act(() => io.make_folders("{parent}/{name}")) }
}

// What the watcher is doing when its folder is swapped.
type Errand = idle | about_to_read | waiting_for_a_sync | waiting_for_the_log

// Has the watcher accept a run in `drop`, and does `deed` while it's on its next errand.
fn during(errand: Errand, process: HostProcess, drop: Path, out: Path, deed: fn()) {
  act(() => {
    io.make_folders("{drop}/rig1")
    io.save("{drop}/rig1/a.csv", tablet_file([run_a]))
    wait(1s)
    match errand {
      :idle => deed()
      :about_to_read => {
        process.signal(:stop)
        io.save("{drop}/rig1/a.csv", tablet_file([run_b]))
        deed()
      }
      :waiting_for_a_sync => {
        stalled = io.open_to_write("{drop}/rig1/a.csv")
        stalled.add("\n")
        io.save("{drop}/rig1/b.csv", tablet_file([run_a]))
        wait(100ms)
        deed()
      }
      :waiting_for_the_log => {
        _lock = io.lock("{out}/refusals.csv")
        io.save("{drop}/rig1/b.csv", tablet_file([run_a]))
        wait(1s)
        deed()
      }
    }
  })
}

// The name, size and number of each thing in a folder, and of the folder if it's there.
fn files_below(folder: Path) -> List<Text> {
  var found = List<Text>()
  act(() => {
    found.push("{(io.stat(folder) else return).inode}")
    for entry in io.walk(folder, _ => true) {
      found.push("{entry.name} {entry.stat.size} {entry.stat.inode}")
    }
  })

  found
}

test "the watcher exits when the folder above DROP is renamed and DROP is made again"
    with scenarios {
  with_machine(() => {
    act(() => io.make_folders("camp/drop/rig1"))
    process = start_command("camp/drop out")
    write_file("camp/drop/rig1/a.csv", tablet_file(["A,0,10,5,"]))
    wait(1s)
    move("camp", "camp2026")
    write_file("camp/drop/rig1/b.csv", tablet_file(["B,0,10,5,"]))
    expect process.wait_for_exit(5s) == 1
    expect process.stderr().ends_with("core-intake: {replaced("camp/drop")}\n")

    _ = start_command("camp/drop out")
    wait(1s)
    expect depths("A") == ["0 10"] and depths("B") == ["0 10"] and refused().is_empty()
  })
}

test "the watcher exits when DROP is a link that's pointed elsewhere, though nothing lands"
    with scenarios {
  with_machine(() => {
    move("drop", "season1")
    act(() => io.make_folders("season2/rig1"))
    point("drop", "season1")
    process = start_watcher()
    write_file("season1/rig1/a.csv", tablet_file(["A,0,10,5,"]))
    wait(1s)
    table = read_file("out/holes/A.csv")

    point("drop", "season1")
    expect process.wait_for_exit(6s) is none
    point("drop", "season2")
    expect process.wait_for_exit(5s) == 1
    expect depths("A") == ["0 10"] and read_file("out/holes/A.csv") == table
  })
}

test "however and whenever DROP is swapped, the watcher exits, and reads nothing from the new one"
    with scenarios {
  with_machine(() => {
    act(() => io.make_folders("camp/drop"))
    point("link", "camp")
    process = start_command("link/drop out")
    (swap, is_remade) = (each(Swap.all), each(false, true))
    during(each(Errand.all), process, "camp/drop", "out", () => {
      swap_folder("drop", swap, is_remade)
      if is_remade {
        act(() => {
          io.make_folders("link/drop/rig1")
          io.save("link/drop/rig1/a.csv", tablet_file([run_c]))
        })
      }

      process.signal(:cont)
      expect process.wait_for_exit(5s) == 1
    })

    expect process.stderr().lines().last()?.contains("link/drop") == true
    expect depths("H") == ["0 3000"]
  })
}

test "a forgotten watcher exits when OUT is moved aside, and leaves the new one's results alone"
    with scenarios {
  with_machine(() => {
    first = start_watcher()
    land("a", ["A,0,10,5,"])
    act(() => io.make_folders("drop2/rig1"))
    move("out", "out2026")
    second = start_command("drop2 out")
    wait(1s)
    write_file("drop2/rig1/b.csv", tablet_file(["B,0,10,5,"]))
    wait(1s)
    remove_file("drop2/rig1/b.csv")
    wait(1s)
    land("c", ["C,0,10,5,"])
    expect first.wait_for_exit(1s) == 1 and second.exit_code() is none
    expect first.stderr().ends_with("core-intake: {replaced("out")}\n")
    expect depths("A").is_empty() and depths("B") == ["0 10"] and depths("C").is_empty()
    expect summary() == ["B,1,0,10,10,50.0,0.0,0"]

    interrupt(second, :stopped)
    _ = start_command("drop2 out")
    write_file("drop2/rig1/d.csv", tablet_file(["B,5,15,5,"]))
    wait(1s)
    expect listed() == ["overlap,rig1/d.csv,2,B,5,15,it overlaps an accepted run,0,10,rig1/b.csv,2"]
  })
}

test "however and whenever OUT is swapped, the watcher exits, and changes nothing in the new one"
    with scenarios {
  with_machine(() => {
    act(() => io.make_folders("camp/out"))
    point("link", "camp")
    process = start_command("drop link/out")
    (swap, is_remade) = (each(Swap.all), each(false, true))
    var others = List<Text>()
    during(each(Errand.all), process, "drop", "camp/out", () => {
      // Otherwise it may make its log again halfway through the removal, which then fails.
      if swap is :removed { process.signal(:stop) }
      swap_folder("out", swap, is_remade)
      if is_remade {
        act(() => {
          io.make_folders("link/out/holes")
          for name in ["holes/H", "refusals"] {
            io.Folder.open_to_edit("link/out").save("{name}.csv", "")
          }
        })
      }

      others = files_below("link/out")

      // This would have it write each of its files, and remove a table.
      if each(false, true) { sync("rig1/a.csv", ["J,0,10,5,", "J,5,15,5,"]) }
      process.signal(:cont)
      expect process.wait_for_exit(5s) == 1
    })

    expect process.stderr().lines().last()?.contains("link/out") == true
    expect files_below("link/out") == others
  })
}

test "links that stay inside OUT are followed" with scenarios {
  with_machine(() => {
    write_file("out/2027/log.csv", "")
    act(() => {
      file_details.make_symlink("2027", "out/holes")
      file_details.make_symlink("2027/log.csv", "out/refusals.csv")
    })

    _ = start_watcher()
    land("a", [run_a, run_a])
    expect columns("out/2027/H.csv", ["to_mm"]) == ["3000"]
    expect columns("out/2027/log.csv", ["line"]) == ["3"]
    land("a", [])
    expect read_file("out/2027/H.csv") is none
  })
}
