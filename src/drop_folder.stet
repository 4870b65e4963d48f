// The folder that the tablets sync into, which has a folder for each rig. Files are named by their
// paths below it.
import io
import logging
import system
import ./intake { Version }

// Sync tools and editors keep their unfinished files and old versions under such names.
pub fn is_hidden(path: Str) -> Bool {
  path.split('/').any(name => name.starts_with(".") or name.starts_with("~"))
}

pub fn is_tablet_file(path: Str) -> Bool {
  path.lower_ascii().ends_with(".csv") and not is_hidden(path)
}

// Lists the tablet files, oldest first, which is the best guess at the order that they landed in.
pub fn list(top: io.Folder) -> List<Text> {
  var entries = top.walk(
    enter: below => not is_hidden(below),
    on_failure: (below, e) => log_unreadable(below, e.reason),
  )
  entries.retain(entry => entry.stat.kind is not :folder and is_tablet_file(entry.name))
  entries.sort_by(entry => entry.stat.modified)
  entries.map(entry => entry.name)
}

pub fn log_unreadable(folder: Str, reason: system.FsError) {
  logging.error("can't read a folder", [("folder", "{folder}"), ("reason", "{reason}")])
}

pub type Reading = whole(Version) | gone | unreadable(reason: Text)

pub fn read(top: io.Folder, file: Str) -> Reading {
  :whole(read_version(top, file) catch e {
    return if e.reason is :missing | :not_folder { :gone } else { :unreadable("{e.reason}") }
  })
}

fn read_version(top: io.Folder, file: Str) -> Version {
  opened = top.open(file)
  opened.fail_if_changed(() => Version {
    contents: opened.read_all(),
    modified: opened.stat().modified,
  })
}
