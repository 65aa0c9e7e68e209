// Tests that look inside the index. Those of what a caller sees are in tests/.

import ./multimap { keys_of }
import ./tests/helpers { hub_of }

test "nothing is kept for subscribers that have left" {
  var hub = hub_of([("ann", "a/#", 0), ("ann", "b", 0), ("bo", "b", 0)])
  _ = hub.index.unsubscribe_all("ann")
  _ = hub.index.unsubscribe("bo", Pattern.parse("b"))
  expect hub.index.audiences.is_empty() and keys_of(hub.index.patterns).is_empty()
}

test "a move keeps nothing for the old id, or for a new one that gets nothing" {
  var hub = hub_of([("ann", "a/#", 0), ("ann", "b", 0)])
  expect hub.index.move_subscriptions("ann", "bo") == 2
  expect hub.index.move_subscriptions("ann", "cy") == 0
  expect keys_of(hub.index.patterns) == ["bo"]
}
