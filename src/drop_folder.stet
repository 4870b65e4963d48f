// The folder that the tablets sync into, which has a folder for each rig. Files are named by their
// paths below it.
import file_details
import io
import logging
import system { FileTime }
import ./change_order { Times }
import ./tablet { Version }

// Sync tools and editors keep their unfinished files and old versions under such names.
pub fn is_hidden(path: Str) -> Bool {
  path.split('/').any(name => name.starts_with(".") or name.starts_with("~"))
}

pub fn is_tablet_file(path: Str) -> Bool {
  path.lower_ascii().ends_with(".csv") and not is_hidden(path)
}

// Lists the tablet files, oldest first, which is the best guess at the order that they landed in.
pub fn list(top: io.Folder) -> List<Text> {
  var entries = top.walk(
    enter: below => not is_hidden(below),
    on_failure: (below, e) => log_unreadable(below, e.reason),
  )

  // Nothing else would show that a linked rig's files are being missed.
  for entry in entries {
    if entry.stat.kind is :link and not entry.name.contains("/") and not is_hidden(entry.name) {
      logging.warn("a link isn't followed", [("link", "{entry.name}")])
    }
  }

  entries.retain(entry => entry.stat.kind is not :folder and is_tablet_file(entry.name))
  entries.sort_by(entry => entry.stat.modified)
  entries.map(entry => entry.name)
}

// Returns none if the name can't be looked up, which is left for reading it to deal with.
pub fn times(top: io.Folder, name: Str) -> Times? {
  details = try (file_details.metadata_in(top, name) catch _ { none })
  Times { changed: details.changed, modified: details.modified }
}

// A time in the future doesn't count, or setting the clock back would hold up every file.
pub fn has_changed_since(top: io.Folder, file: Str, time: Moment) -> Bool {
  changed = times(top, file)?.changed else return false
  FileTime.of(time) < changed <= FileTime.of(Clock.now())
}

pub fn log_unreadable(folder: Str, reason: system.FsError) {
  logging.error("can't read a folder", [("folder", "{folder}"), ("reason", "{reason}")])
}

// Returns none if the file can't be looked up. One that only a link leads to has gone, and so has
// one whose name is now a folder's.
pub fn is_gone(top: io.Folder, file: Str) -> Bool? {
  stat = top.stat(file) catch e {
    return if e.reason is :link { true } else { none }
  }

  stat is none or stat?.kind == :folder
}

// Whether a file is there as this version. It's false too if the file can't be read.
pub fn has_version(top: io.Folder, file: Str, version: Version) -> Bool {
  (top.stat(file)?.modified == version.modified and top.read(file) == version.contents) catch _ {
    false
  }
}

pub type Reading = whole(Version) | unfinished | gone | unreadable(reason: Text)

// `seems_finished` decides when Linux can't say whether the file is still open for writing.
pub fn read(top: io.Folder, file: Str, seems_finished: Bool) -> Reading {
  try_read(top, file, seems_finished) catch e {
    match e.reason {
      :missing | :not_folder | :is_folder => :gone
      :changed | :busy => :unfinished
      else => :unreadable("{e.reason}")
    }
  }
}

fn try_read(top: io.Folder, file: Str, seems_finished: Bool) -> Reading {
  before = top.stat(file) else return :gone
  is_being_written = top.is_open_for_writing(file) else (not seems_finished)

  // Linux reports a new file a moment before it counts as open, while it's still empty.
  if is_being_written or (before.size == 0 and not seems_finished) { return :unfinished }
  contents = top.read(file)

  // A writer may have opened it since the test above.
  if top.stat(file) != before { return :unfinished }
  :whole(Version { contents, modified: before.modified })
}
