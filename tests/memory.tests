// Checks that an index's memory depends on what's filed in it, and not on who has come and gone.

import sim
import tasks
import topics { Level, Pattern, TopicIndex }

test "a pattern that keeps one subscriber doesn't keep the room of those that left" {
  // One audience fits in a quarter of this.
  patterns_left = tasks.isolated(limits: tasks.Limits { memory: 4 << 20 }, () => {
    var index = TopicIndex<Int>.new()
    for game in 0..200 {
      pattern = Pattern.parse("game/{game}/#")
      for viewer in 0..=2000 { _ = index.subscribe(viewer, pattern) }
      for viewer in 1..=2000 { _ = index.unsubscribe(viewer, pattern) }
    }

    index.covering().size
  })

  expect patterns_left == 200
}

test "a crowd that moves to one id doesn't keep the room that it took" {
  patterns_left = tasks.isolated(limits: tasks.Limits { memory: 4 << 20 }, () => {
    var index = TopicIndex<Int>.new()
    for game in 0..200 {
      pattern = Pattern.parse("game/{game}/#")
      for viewer in 0..=2000 { _ = index.subscribe(viewer, pattern) }
      for viewer in 1..=2000 { _ = index.move_subscriptions(viewer, 0) }
    }

    index.patterns_of(0).size
  })

  expect patterns_left == 200
}

test "a long pattern that has gone isn't kept by a short one that began the same way" {
  patterns_left = tasks.isolated(limits: tasks.Limits { memory: 4 << 20 }, () => {
    var index = TopicIndex<Int>.new()
    for game in 0..100 {
      long = Pattern.parse("game/{game}/score/{"x".repeat(100_000)}")
      _ = index.subscribe(0, long)
      _ = index.subscribe(0, Pattern.parse("game/{game}/score"))
      _ = index.unsubscribe(0, long)
    }

    index.covering().size
  })

  expect patterns_left == 100
}

// How one part of a subscription varies, as crowds come and go.
type Part = never_varies | by_crowd | by_member

fn Part.value(self, crowd: Int, member: Int) -> Int {
  match self {
    :never_varies => 0
    :by_crowd => crowd
    :by_member => member
  }
}

// A segment that's none is a wildcard.
type Shape { subscriber: Part, segments: [Part?; 3], has_remainder: Bool, level: Level }

fn Shape.subscription(self, crowd: Int, member: Int) -> (Int, Pattern) {
  var parts = @segments.map(segment => {
    if segment is some(part) { "{part.value(crowd, member)}" } else { Text("+") }
  })

  if @has_remainder { parts.push("#") }
  (@subscriber.value(crowd, member), Pattern.parse(parts.join("/")))
}

// A copy's hash tables are as large as the original's, so this counts their spare room too.
fn bytes_in(index: TopicIndex<Int>) -> Int {
  var copies = List<TopicIndex<Int>>()
  sim.bytes_allocated(() => copies.push(index))
}

test "whatever a crowd subscribes to, only those who stay take up memory" (shape: Shape) {
  var index = TopicIndex<Int>.new(), never_crowded = TopicIndex<Int>.new(), first_size = 0
  for crowd in 0..5 {
    (stayer, kept) = shape.subscription(crowd, 0)
    _ = never_crowded.subscribe(stayer, kept, shape.level)

    members = List.filled_by(300, member => shape.subscription(crowd, member))
    for (subscriber, pattern) in members { _ = index.subscribe(subscriber, pattern, shape.level) }
    for (subscriber, pattern) in members {
      if subscriber != stayer {
        _ = index.unsubscribe_all(subscriber)
      } else if pattern != kept {
        _ = index.unsubscribe(subscriber, pattern)
      }
    }

    // The index may keep the room for one crowd, as long as the next one uses it.
    if crowd == 0 { first_size = bytes_in(index) }
  }

  expect bytes_in(index) - first_size <= 2 * bytes_in(never_crowded)
}

test "a client that keeps reconnecting takes no more memory" {
  var index = TopicIndex<Int>.new()
  for n in 0..20 { _ = index.subscribe(0, Pattern.parse("hq/{n}/#")) }
  _ = index.move_subscriptions(0, 1)
  first_size = bytes_in(index)

  for id in 1..1000 { expect index.move_subscriptions(id, id + 1) == 20 }
  expect bytes_in(index) == first_size
}
