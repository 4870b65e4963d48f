fn Arrivals.take_finished(edit self, now: MonotonicTime) -> List<Text> {
  var files = List<Text>()
  @drain(now, (file, seems_finished) => {
    if seems_finished { files.push(file) }
    seems_finished
  })

  files
}

test "a file waits for its close, even through a rescan, and holds up no other" {
  var waiting = Arrivals.new(), now = Clock.monotonic()
  waiting.add_written("slow", now)
  for file in ["z", "slow", "a"] { waiting.add(file) }
  expect waiting.take_finished(now) == ["z", "a"]
  waiting.add_closed("slow")
  expect waiting.take_finished(now) == ["slow"] and waiting.is_empty()
}

test "with no close, a file waits for a minute after its last write" {
  var waiting = Arrivals.new(), start = Clock.monotonic()
  waiting.add_written("a", start)
  waiting.add_written("a", start + 30s)
  expect waiting.take_finished(start + 89s).is_empty()
  expect waiting.take_finished(start + 90s) == ["a"]
}
