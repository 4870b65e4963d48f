// Puts changes in the order that they happened. Linux reports them in order, but a new folder is
// only listed when the watcher gets to it, and by then it may have files that landed after later
// changes. Those are placed by when Linux last saw them change, since a sync may set their
// modification times to anything.
import system { FileTime }
import unix { Change }

pub data Times { changed: FileTime, modified: FileTime }

// `look_up` gives the times that a name has now, if it can. Listed files that have no other change
// between them go by their modification times.
pub fn sorted(changes: [Change], look_up: fn([u8]) -> Times?) -> List<Change> {
  times = changes.map(change => look_up(change.name))
  latest = latest_times(changes, times)
  has_lost_some = changes.any(change => change.kind is :events_lost)

  // Each change is keyed by the reported one that it is or that it follows.
  var keyed = List<(Int, Bool, FileTime, Int)>(), reported = 0
  for at, change in changes {
    if not change.was_listed { reported = at }
    own = times[at]
    if change.was_listed and own is some(time) {
      earlier = latest.partition_point(bound => bound is some(end) and end < time.changed)
      follows = max(reported, earlier - 1)

      // If nothing is known to be later, one of the changes that were lost may be earlier.
      is_unsure = has_lost_some and (latest.get(follows + 1) else none) is none
      keyed.push((if is_unsure { changes.size } else { follows }, true, time.modified, at))
    } else {
      keyed.push((reported, change.was_listed, FileTime.from_seconds(0), at))
    }
  }

  keyed.sorted().map(key => changes[key.3])
}

// For each change, the latest that it can have happened, going by it and those that follow.
fn latest_times(changes: [Change], times: [Times?]) -> List<FileTime?> {
  var latest = List<FileTime?>(), written = Set<List<u8>>(), reported = 0
  for at, change in changes {
    changed = times[at]?.changed
    latest.push(none)
    if change.was_listed {
      // A folder was made before anything in it, but one that was moved in can have older files.
      if changes[reported].kind is :created {
        latest[reported] = earliest(latest[reported], changed)
      }

      written.clear()
      continue
    }

    reported = at
    match change.kind {
      :created | :written | :metadata_changed | :moved_here => {
        latest[at] = changed
        _ = written.add(change.name)
      }
      // A close leaves no time. It's taken to follow its write, unless a new folder came between.
      :closed_after_write => if written.has(change.name) { latest[at] = changed }
      else => {}
    }
  }

  for at in reverse 1..latest.size { latest[at - 1] = earliest(latest[at - 1], latest[at]) }
  latest
}

fn earliest(one: FileTime?, other: FileTime?) -> FileTime? {
  if one is some(a) and other is some(b) and b < a { b } else { one else other }
}
