// What the tablets and their users do in DROP.
import file_details
import io
import system
import server/scenarios { remove_file, wait, write_file }
import ../../samples { file_with_excuses, tablet_file }
import ./machine { act }
import ./results { refused }

pub const run_a = "H,0,3000,2900,2000"
pub const run_b = "H,3000,6000,2900,2000"
pub const run_c = "H,6000,9000,2900,2000"

pub fn sync(file: Str, rows: [Str]) { write_file("drop/{file}", tablet_file(rows)) }

// Lands a file in rig1, and gives the watcher a second to take it in.
pub fn land(name: Str, rows: [Str]) {
  sync("rig1/{name}.csv", rows)
  wait(1s)
}

// A paused program hears of a `write_file` late, and not in its place among the other changes.
pub fn write_in_turn(path: Path, contents: Str) { io.open_to_write(path).add(contents) }

pub fn delete(name: Str) {
  remove_file("drop/rig1/{name}.csv")
  wait(1s)
}

pub fn rename(from: Str, to: Str) { act(() => io.Folder.open_to_edit("drop").rename(from, to)) }

pub fn set_mode(path: Path, mode: Int) { act(() => file_details.chmod(path, mode)) }

pub fn set_modified(path: Path, second: Int) {
  time = system.FileTime.from_seconds(second)
  act(() => file_details.set_times(path, time, time))
}

// Monday's 6000 is mistyped as 60000, which gets both of Tuesday's runs refused.
pub fn land_typo_and_next_day() {
  land("mon", [run_a, "H,3000,60000,2900,2000"])
  land("tue", [run_c, "H,9000,12000,1500,600"])
  expect refused().size == 2
}

// Lands a.csv with a gap of 1000 mm and an excess of 50 mm, and with these cells to excuse them.
pub fn land_with_excuses(cells: Str) {
  rows = file_with_excuses(["H,12000,15000,2900,2000,,", "H,16000,19000,3050,2000,{cells}"])
  write_file("drop/rig1/a.csv", rows)
  wait(1s)
}
