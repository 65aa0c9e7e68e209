// A step adds or removes a run of entries.
test "a table stays near its size, and shrinking costs no more than the removals" (steps: [i8]) {
  var peak = Peak.new(), size = 0, room = 0, removals = 0, moved = 0
  for step in steps {
    size += max(Int(step), 0)
    room = max(room, size)
    for _ in 0..min(-Int(step), size) {
      size -= 1
      removals += 1
      if peak.should_shrink(size) {
        room = size
        moved += size
      }

      expect room <= 4 * size
    }
  }

  expect moved <= removals
}
