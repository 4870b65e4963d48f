// The list of problems and the summary, and the excuses that take a row off the list.
import file_details
import io
import server/scenarios { read_file, remove_file, start_command, wait, write_file }
import ./helpers/machine { act, catch_up, interrupt, start_watcher, while_watcher_is, with_machine }
import ./helpers/results { columns, depths, kinds, listed, refused, sources, summary, watching }
import ./helpers/tablets {
  delete, land, land_with_excuses, rename, run_a, run_b, run_c, set_mode, set_modified,
}

// It has an accepted run with an excess, a waiting run and a bad row.
fn land_flawed_file() {
  land("a", ["H,0,10,11,", "H,5,15,0,", "H,1,1,0,"])
  expect kinds() == ["excess 2", "overlap 3", "row 4"]
}

test "a gap and an excess are listed until they're mended, and aren't refused" with scenarios {
  with_machine(() => {
    _ = start_watcher()
    expect listed().is_empty() and summary().is_empty()
    land("a", [run_a, "H,3100,6000,2901,2000"])
    expect summary() == ["H,2,0,6000,5900,98.3,67.8,2"]
    expect listed() == [
      "gap,rig1/a.csv,3,H,3000,3100,no run covers these depths,0,3000,rig1/a.csv,2",
      "excess,rig1/a.csv,3,H,3100,6000,more was recovered than was drilled,,,,",
    ]

    land("a", [run_a, run_b, "G,9000,12000,3000,"])
    expect listed().is_empty() and refused().is_empty()
    expect summary() == ["G,1,9000,12000,3000,100.0,0.0,0", "H,2,0,6000,6000,96.7,66.7,0"]
  })
}

test "the list and the summary exist while the first round of files is held up" with scenarios {
  with_machine(() => {
    land("a", [run_a])
    land("b", [run_a])
    _ = start_command("drop out")
    wait(100ms)
    expect depths("H").is_empty() and listed().is_empty() and summary().is_empty()
  })
}

test "an overlap and a bad row are each listed once, until they end" with scenarios {
  with_machine(() => {
    _ = start_watcher()
    land("mon", [run_a, "H,3000,60000,2900,2000"])
    for _ in 0..2 { land("tue", [run_c, "h,9000,12000,500,600"]) }
    expect refused().size == 4 and summary() == ["H,2,0,60000,60000,9.7,6.7,2"]
    bad_row =
      "row,rig1/tue.csv,3,h,9000,12000,the pieces add up to more than the recovered length,,,,"
    expect listed() == [
      "overlap,rig1/tue.csv,2,H,6000,9000,it overlaps an accepted run,3000,60000,rig1/mon.csv,3",
      bad_row,
    ]

    land("mon", [run_a, run_b])
    expect listed() == [bad_row]
    delete("tue")
    expect listed().is_empty() and summary() == ["H,3,0,9000,9000,96.7,66.7,0"]
  })
}

test "an overlap names the run that's in its way now, and a start makes the list again"
    with scenarios {
  with_machine(() => {
    process = start_watcher()
    land("a", ["H,0,9000,2900,2000"])
    land("b", [run_b])
    land("a", [run_a, "H,3000,5000,1900,1000"])
    expect columns("out/refusals.csv", ["overlaps_from_mm", "overlaps_to_mm"]) == ["0 9000"]
    expect listed()
      == ["overlap,rig1/b.csv,2,H,3000,6000,it overlaps an accepted run,3000,5000,rig1/a.csv,3"]

    before = (listed(), summary(), refused())
    interrupt(process, :stopped)
    for name in ["problems", "summary"] { remove_file("out/{name}.csv") }
    expect start_watcher().stderr() == watching
    expect (listed(), summary(), refused()) == before

    act(() => io.rename("drop/rig1", "rig1"))
    wait(1s)
    expect listed().is_empty()
  })
}

test "a file that's refused whole is listed above the gap between its runs" with scenarios {
  with_machine(() => {
    _ = start_watcher()
    land("a", [run_a, run_c])
    write_file("drop/rig1/a.csv", "hole,from_mm\n")
    wait(1s)
    expect summary() == ["H,2,0,9000,6000,96.7,66.7,1"]
    bad_file = "file,rig1/a.csv,,,,,it has no to_mm column,,,,"
    expect listed()
      == [bad_file, "gap,rig1/a.csv,3,H,3000,6000,no run covers these depths,0,3000,rig1/a.csv,2"]
    land("b", [run_b])
    expect listed() == [bad_file]
  })
}

test "an unreadable file is listed in place of its rows, until it's mended or goes" with scenarios {
  with_machine(() => {
    process = start_watcher()
    land_flawed_file()
    set_mode("drop/rig1/a.csv", 0)
    wait(1s)
    if each(false, true) {
      interrupt(process, :stopped)
      _ = start_watcher()
    }

    expect kinds() == ["file", "excess 2"]
    expect columns("out/problems.csv", ["reason"])[0] == columns("out/refusals.csv", ["reason"])[2]
    if each(false, true) {
      delete("a")
      expect kinds() == ["excess 2"]
    } else {
      set_mode("drop/rig1/a.csv", 0o644)
      wait(1s)
      expect kinds() == ["excess 2", "overlap 3", "row 4"]
    }
  })
}

type Leaving = hidden | folder_hidden | folder_in_its_place | link_in_folders_place

test "a file's rows leave the list however it goes, and come back with it" with scenarios {
  with_machine(() => {
    var process = start_watcher()
    land_flawed_file()
    leaving = each(Leaving.all)
    moved = if leaving is :hidden | :folder_in_its_place { "rig1/a.csv" } else { "rig1" }
    while_watcher_is(:paused, edit process, () => {
      set_mode("drop/rig1/a.csv", 0o600)  // This has it read again once it has gone.
      rename(moved, ".away")
      if leaving is :folder_in_its_place { act(() => io.make_folders("drop/rig1/a.csv")) }
      if leaving is :link_in_folders_place {
        act(() => file_details.make_symlink(".away", "drop/rig1"))
      }
    })

    expect kinds() == ["excess 2"]

    act(() => io.Folder.open_to_edit("drop").remove(moved))
    rename(".away", moved)
    wait(1s)
    expect kinds() == ["excess 2", "overlap 3", "row 4"]
  })
}

test "ditto marks in two rows hide the second, which only shows as a gap" with scenarios {
  with_machine(() => {
    _ = start_watcher()
    write_file(
      "drop/rig1/a.csv",
      """
        hole,from_mm,to_mm,recovered_mm,pieces_mm,note
        H,0,3000,2900,,"
        H,3000,6000,2900,,"
        H,6000,9000,2900,,
        """,
    )
    wait(1s)
    expect sources() == ["0 3000 rig1/a.csv 2", "6000 9000 rig1/a.csv 4"] and refused().is_empty()
    expect listed()
      == ["gap,rig1/a.csv,4,H,3000,6000,no run covers these depths,0,3000,rig1/a.csv,2"]
  })
}

test "an excuse outlasts its file, but not a change in its gap" with scenarios {
  with_machine(() => {
    process = start_watcher()
    land_with_excuses("1000,50")
    expect listed().is_empty() and summary() == ["H,2,12000,19000,6000,98.3,66.7,0"]
    delete("a")
    interrupt(process, each(:stopped, :power_cut))
    _ = start_watcher()
    expect listed().is_empty() and summary() == ["H,2,12000,19000,6000,98.3,66.7,0"]
    land("b", ["H,15000,15400,400,300"])
    expect listed()
      == ["gap,rig1/a.csv,3,H,15400,16000,no run covers these depths,15000,15400,rig1/b.csv,2"]
  })
}

test "only the exact length excuses, and no value is refused or changes the table" with scenarios {
  with_machine(() => {
    _ = start_watcher()
    gap: Text = "gap,rig1/a.csv,3,H,15000,16000,no run covers these depths,12000,15000,rig1/a.csv,2"
    excess: Text = "excess,rig1/a.csv,3,H,16000,19000,more was recovered than was drilled,,,,"
    land_with_excuses("999,51")
    table = read_file("out/holes/H.csv")
    expect listed() == [gap, excess]
    land_with_excuses("yes,50")
    expect listed() == [gap] and read_file("out/holes/H.csv") == table
    land_with_excuses("1000,")
    expect listed() == [excess] and read_file("out/holes/H.csv") == table and refused().is_empty()
  })
}

// The program wrote this when it ignored the excuses in a.csv, which end "1000,50".
const ledger_without_excuses = `{"accepted":[{"run":{"hole":"H","depths":{"top":12000,`
  + `"bottom":15000},"recovered":2900,"sound":2000},"file":"rig1/a.csv","line":2},{"run":`
  + `{"hole":"H","depths":{"top":16000,"bottom":19000},"recovered":3050,"sound":2000},`
  + `"file":"rig1/a.csv","line":3}],"stamps":{"rig1/a.csv":`
  + `{"sha256":"ce6eec890fe4b772c965a1d82c5c36949e47918fdacbb8d1df27f18121b0c14d",`
  + `"modified":"1700000000000000000"}}}`

test "a ledger from before excuses gets them from its files at the start, and keeps them"
    with scenarios {
  with_machine(() => {
    land_with_excuses("1000,50")
    set_modified("drop/rig1/a.csv", 1_700_000_000)
    write_file("out/ledger.json", ledger_without_excuses)
    _ = catch_up()
    expect listed().is_empty() and refused().is_empty()
    delete("a")
    expect catch_up() == watching
    expect listed().is_empty() and summary() == ["H,2,12000,19000,6000,98.3,66.7,0"]
  })
}
