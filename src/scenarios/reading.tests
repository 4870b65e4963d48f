// Which files are read, when they count as whole, and what happens while one can't be read.
import file_details
import io
import server/scenarios { main_host, wait, write_file }
import ../samples { tablet_file }
import ./helpers/machine { act, catch_up, start_watcher, while_watcher_is, with_machine }
import ./helpers/results { depths, refused, watching }
import ./helpers/tablets { set_mode, sync, write_in_turn }

test "temporary files, old versions and other kinds of file are ignored" with scenarios {
  with_machine(() => {
    for name in [".a.csv", "~$a.csv", "a.csv~", "a.csv.part", ".stversions/a.csv", "box.jpg"] {
      sync("rig1/{name}", ["A,0,10,0,"])
    }

    expect catch_up() == watching
    expect depths("A").is_empty() and refused().is_empty()
  })
}

test "half of a replacement changes nothing while it's still open" with scenarios {
  with_machine(() => {
    sync("rig1/a.csv", ["A,0,3000,0,", "A,3000,6000,0,"])
    _ = start_watcher()
    act(() => {
      file = io.open_to_write("drop/rig1/a.csv")
      file.resize(0)
      file.add(tablet_file(["A,0,3000,0,"]))
      wait(2m)
      expect depths("A") == ["0 3000", "3000 6000"]
      file.add("A,3000,5000,0,\n")
    })

    wait(1s)
    expect depths("A") == ["0 3000", "3000 5000"] and refused().is_empty()
  })
}

test "another user's file is read at its close, or else after a quiet minute" with scenarios {
  with_machine(() => {
    sync("rig1/a.csv", ["A,0,3000,0,"])
    sync("rig1/.upload", ["B,0,10,0,"])
    main_host().edit_disk(disk => disk.user = 1000)  // Now Linux won't say who has those two open.
    _ = start_watcher()
    act(() => {
      file_details.make_hard_link("drop/rig1/.upload", "drop/rig1/b.csv")
      file = io.open_to_write("drop/rig1/a.csv")
      file.resize(0)
      file.add(tablet_file([]))
      wait(30s)
      expect depths("A") == ["0 3000"]
      file.add("A,0,4000,0,\n")
    })

    wait(1s)
    expect depths("A") == ["0 4000"] and depths("B").is_empty()
    wait(30s)
    expect depths("B") == ["0 10"]
  })
}

test "a file that has only just been created isn't refused for being empty" with scenarios {
  with_machine(() => {
    write_file("drop/rig1/.empty", "")
    _ = start_watcher()

    // A link makes a new name that nobody has open or has closed.
    act(() => {
      file_details.make_hard_link("drop/rig1/.empty", "drop/rig1/a.csv")
    })

    wait(1s)
    sync("rig1/a.csv", ["A,0,10,0,"])
    wait(1s)
    expect depths("A") == ["0 10"] and refused().is_empty()
  })
}

test "a file that can't be read is logged, keeps its runs, and is read once it can be"
    with scenarios {
  with_machine(() => {
    sync("rig1/a.csv", ["A,0,3000,0,"])
    _ = catch_up()
    sync("rig1/a.csv", ["A,0,4000,0,"])
    set_mode("drop/rig1/a.csv", 0)
    _ = start_watcher()
    expect depths("A") == ["0 3000"] and refused() == ["rig1/a.csv"]
    set_mode("drop/rig1/a.csv", 0o644)
    wait(1s)
    expect depths("A") == ["0 4000"]
  })
}

test "a file is read once its folder can be, without another refusal" with scenarios {
  with_machine(() => {
    var process = start_watcher()
    while_watcher_is(:paused, edit process, () => {
      act(() => write_in_turn("drop/rig1/a.csv", tablet_file(["A,0,3000,0,"])))
      set_mode("drop/rig1", 0)
    })

    sync("rig2/b.csv", ["B,0,10,0,"])
    wait(1s)
    set_mode("drop/rig1", 0o755)
    wait(1s)
    expect depths("A") == ["0 3000"] and refused() == ["rig1/a.csv"]
  })
}
