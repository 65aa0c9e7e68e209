// Checks that an index's memory depends on what's filed in it, and not on who has come and gone.

import tasks
import topics { Pattern, TopicIndex }

test "a pattern that keeps one subscriber doesn't keep the room of those that left" {
  // One audience fits in a quarter of this.
  patterns_left = tasks.isolated(limits: tasks.Limits { memory: 4 << 20 }, () => {
    var index = TopicIndex<Int>.new()
    for game in 0..200 {
      pattern = Pattern.parse("game/{game}/#")
      for viewer in 0..=2000 { _ = index.subscribe(viewer, pattern) }
      for viewer in 1..=2000 { _ = index.unsubscribe(viewer, pattern) }
    }

    index.covering().size
  })

  expect patterns_left == 200
}
