// Worked examples of moving subscriptions to a new id.

import topics { Level, Pattern }
import ./helpers { described, hub_of }

test "a client reconnects" {
  var hub = hub_of([("c1", "hq/+/smoke", 2)])
  _ = hub.subscribe("c1", "hq/#")
  expect hub.index.move_subscriptions("c1", "c2") == 2
  expect hub.recipients("hq/3/smoke") == ["c2 at 2"]
  expect hub.matches("hq/3/smoke") == [["hq/+/smoke", "hq/#"]]
  expect hub.recipients("hq/3/heat") == ["c2 at 0"]
  expect hub.patterns_of("c1") == []
}

test "a move leaves the others as they were" {
  var hub = hub_of([("c1", "a/+", 2), ("bo", "a/+", 1), ("cy", "a/b", 2)])
  expect hub.index.move_subscriptions("c1", "c2") == 1
  expect hub.recipients("a/b") == ["bo at 1", "c2 at 2", "cy at 2"]
  expect hub.index.unsubscribe_all("c1").is_empty()
  expect described(hub.index.unsubscribe_all("c2")) == ["start a/b at 2", "change a/+ to 1"]
}

test "a new id that got there first keeps its patterns" {
  var hub = hub_of([("c1", "a/#", 1), ("c2", "a/b", 0), ("c2", "c", 2)])
  expect hub.index.move_subscriptions("c1", "c2") == 1
  expect hub.patterns_of("c2") == ["a/#", "a/b", "c"]
  expect hub.recipients("a/b") == ["c2 at 1"]
  expect hub.matches("a/b") == [["a/b", "a/#"]]
  expect hub.recipients("c") == ["c2 at 2"]
}

test "there's nothing to move from an id that has none, or from an id to itself" {
  var hub = hub_of([("ann", "a", 1)])
  expect hub.index.move_subscriptions("bo", "ann") == 0
  expect hub.index.move_subscriptions("ann", "ann") == 0
  expect hub.recipients("a") == ["ann at 1"]
}

test "an id is used again after a move" {
  var hub = hub_of([("c1", "a", 1)])
  expect hub.index.move_subscriptions("c1", "c2") == 1
  expect hub.subscribe("c1", "b", 2) == ["start b at 2"]
  expect hub.index.move_subscriptions("c2", "c3") == 1
  expect hub.recipients("a") == ["c3 at 1"]
  expect hub.recipients("b") == ["c1 at 2"]
  expect hub.subscribe("c3", "a", 0) == ["change a to 0"]
}

test "covered subscriptions move too" {
  var hub = hub_of([("c1", "#", 0), ("c1", "+/#", 1), ("c1", "a", 1)])
  expect hub.index.move_subscriptions("c1", "c2") == 3
  expect hub.unsubscribe("c2", "+/#") == ["start # at 0", "start a at 1", "stop +/#"]
}

test "a pattern that both ids have is counted, and becomes one subscription at the higher level" {
  moved: Level = each(0, 1, 2)
  own: Level = each(0, 1, 2)
  var hub = hub_of([("c1", "a/#", moved), ("c2", "a/#", own), ("bo", "a/b", 1)])
  upstream = hub.covering()
  expect hub.index.move_subscriptions("c1", "c2") == 1
  expect hub.index.level_of("c2", Pattern.parse("a/#")) == max(moved, own)
  expect hub.recipients("a/b") == ["bo at 1", "c2 at {max(moved, own)}"]
  expect hub.covering() == upstream

  _ = hub.unsubscribe("c2", "a/#")
  expect hub.recipients("a/b") == ["bo at 1"] and hub.covering() == ["a/b at 1"]
}

test "a move there and back takes both ids' subscriptions" {
  var hub = hub_of([
    ("ann", "a/#", 2),
    ("ann", "b", 1),
    ("bo", "a/#", 1),
    ("cy", "a/b", 2),
    ("cy", "a/c", 1),
  ])
  expect hub.index.move_subscriptions("ann", "bo") == 2
  expect hub.index.move_subscriptions("bo", "ann") == 2
  expect hub.recipients("a/c") == ["ann at 2", "cy at 1"]
  expect described(hub.index.unsubscribe_all("ann"))
    == ["start a/b at 2", "start a/c at 1", "stop a/#", "stop b"]
}
