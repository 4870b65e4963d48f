fn Arrivals.take_finished(edit self, now: MonotonicTime) -> List<Text> {
  var files = List<Text>()
  @drain(now, (file, seems_finished, _) => {
    if seems_finished { files.push(file) }
    seems_finished
  })

  files
}

test "a file waits for its close, even through a rescan, and holds up no other" {
  var arrivals = Arrivals.new(), now = Clock.monotonic()
  arrivals.add_written("slow", now)
  for file in ["z", "slow", "a"] { arrivals.add(file) }
  expect arrivals.take_finished(now) == ["z", "a"]
  arrivals.add_closed("slow")
  expect arrivals.take_finished(now) == ["slow"] and arrivals.is_empty()
}

test "with no close, a file waits for a minute after its last write" {
  var arrivals = Arrivals.new(), start = Clock.monotonic()
  arrivals.add_written("a", start)
  arrivals.add_written("a", start + 30s)
  expect arrivals.take_finished(start + 89s).is_empty()
  expect arrivals.take_finished(start + 90s) == ["a"]
}
