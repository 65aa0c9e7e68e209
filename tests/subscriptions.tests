// Worked examples of subscribing and unsubscribing.

import topics { Change, Pattern }
import ./helpers { described, hub_of }

test "a pattern stays until its last subscriber has left" {
  var hub = hub_of([("ann", "a/+", 0), ("bo", "a/+", 0), ("bo", "a/+", 0)])
  pattern = Pattern.parse("a/+")
  expect hub.index.unsubscribe("cy", pattern).is_empty()
  expect hub.index.unsubscribe("bo", pattern).is_empty()
  expect hub.index.lookup("a/b").map(recipient => recipient.subscriber) == ["ann"]
  expect hub.index.unsubscribe("ann", pattern) == Change { disappeared: Set.of([pattern]) }
  expect hub.index.lookup("a/b").is_empty() and hub.index.covering().is_empty()
}

test "a subscriber's patterns are each listed once" {
  hub = hub_of([
    ("ann", "a/+", 0),
    ("bo", "a/+", 0),
    ("ann", "#", 0),
    ("ann", "a/+", 0),
    ("bo", "b", 0),
  ])
  expect hub.patterns_of("ann") == ["#", "a/+"]
}

test "leaving altogether reports only the net change" {
  var hub =
    hub_of([("ann", "#", 0), ("ann", "a/#", 0), ("ann", "b", 0), ("bo", "a/x", 0), ("bo", "b", 0)])
  expect described(hub.index.unsubscribe_all("ann")) == ["start a/x at 0", "start b at 0", "stop #"]
  expect hub.index.patterns_of("ann").is_empty() and hub.index.unsubscribe_all("ann").is_empty()
}

test "a pattern and a topic can have any number of segments" {
  deep = "a/".repeat(100_000)
  var hub = hub_of([("ann", "{deep}+", 0), ("bo", "#", 0)])
  expect hub.index.lookup("{deep}z").map(recipient => recipient.matches[0].captures) == [["z"], []]
  expect hub.index.unsubscribe("bo", Pattern.parse("#")).appeared.size == 1
  expect hub.index.unsubscribe("ann", Pattern.parse("{deep}+")).disappeared.size == 1
}
