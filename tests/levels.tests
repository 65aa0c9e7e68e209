// Worked examples of delivery levels.

import topics { Change, Level, Pattern }
import ./helpers { Hub, described, hub_of }

test "subscribing again replaces that subscription's level, and no other" {
  var hub = hub_of([("ann", "a/+", 0), ("ann", "b", 0)])
  pattern = Pattern.parse("a/+")
  expect hub.index.level_of("ann", pattern) == 0 and hub.index.level_of("bo", pattern) is none

  _ = hub.index.subscribe("bo", pattern, 1)
  _ = hub.index.subscribe("ann", pattern, each(0, 1, 2))
  level: Level = each(0, 1, 2)
  _ = hub.index.subscribe("ann", pattern, level)
  expect hub.index.level_of("ann", pattern) == level
  expect hub.index.level_of("bo", pattern) == 1
    and hub.index.level_of("ann", Pattern.parse("b")) == 0

  _ = hub.index.subscribe("ann", pattern)
  expect hub.index.level_of("ann", pattern) == 0
  _ = hub.index.unsubscribe("bo", pattern)
  expect hub.index.level_of("bo", pattern) is none
}

test "only 0, 1 and 2 are levels" {
  expect [-1, 0, 1, 2, 3].map(number => Level.of(number)) == [none, 0, 1, 2, none]
}

test "a narrow pattern stays beside a weaker wide one" {
  var hub = Hub {}
  expect hub.subscribe("panel", "hq/+/smoke", 2) == ["start hq/+/smoke at 2"]
  expect hub.subscribe("archive", "hq/#") == ["start hq/# at 0"]
  expect hub.subscribe("fan", "hq/3/smoke", 1) == []
  expect hub.subscribe("fan", "hq/3/heat", 1) == ["start hq/3/heat at 1"]
  expect hub.covering() == ["hq/# at 0", "hq/+/smoke at 2", "hq/3/heat at 1"]
  expect hub.recipients("hq/3/smoke") == ["archive at 0", "fan at 1", "panel at 2"]
}

test "raising a wide pattern displaces others, and lowering it brings them back" {
  var hub = hub_of([
    ("panel", "hq/+/smoke", 2),
    ("archive", "hq/#", 0),
    ("fan", "hq/3/smoke", 1),
    ("fan", "hq/3/heat", 1),
  ])
  expect hub.subscribe("archive", "hq/#", 1) == ["change hq/# to 1", "stop hq/3/heat"]
  expect hub.subscribe("archive", "hq/#", 1) == []
  expect hub.subscribe("archive", "hq/#", 2) == ["change hq/# to 2", "stop hq/+/smoke"]
  expect hub.subscribe("archive", "hq/#")
    == ["start hq/+/smoke at 2", "start hq/3/heat at 1", "change hq/# to 0"]
}

test "a shared pattern has the highest level among its subscribers" {
  var hub = Hub {}
  expect hub.subscribe("ann", "a/+", 1) == ["start a/+ at 1"]
  expect hub.subscribe("bo", "a/+", 2) == ["change a/+ to 2"]
  expect hub.subscribe("cy", "a/+", 2) == []
  expect hub.unsubscribe("bo", "a/+") == []
  expect hub.unsubscribe("cy", "a/+") == ["change a/+ to 1"]
  expect hub.index.level_of("ann", Pattern.parse("a/+")) == 1
  expect hub.index.level_of("bo", Pattern.parse("a/+")) is none
  expect hub.unsubscribe("ann", "a/+") == ["stop a/+"]
}

test "a covered pattern rises out of its cover, and sinks back" {
  var hub = Hub {}
  expect hub.subscribe("ann", "a/#", 1) == ["start a/# at 1"]
  expect hub.subscribe("bo", "a/+", 0) == []
  expect hub.subscribe("cy", "a/b", 2) == ["start a/b at 2"]
  expect hub.subscribe("bo", "a/+", 2) == ["start a/+ at 2", "stop a/b"]
  expect hub.subscribe("bo", "a/+", 1) == ["start a/b at 2", "stop a/+"]
}

test "a recipient's level is the highest of its own subscriptions that match" {
  hub = hub_of([("ann", "a/b", 0), ("ann", "a/#", 1), ("ann", "c", 2), ("bo", "a/b", 2)])
  expect hub.recipients("a/b") == ["ann at 1", "bo at 2"]
  expect hub.recipients("a") == ["ann at 1"]

  recipients = hub.index.lookup("a/b").sorted_by(recipient => recipient.subscriber[..])
  expect recipients[0].matches.map(found => found.pattern.text()) == ["a/b", "a/#"]
}

test "leaving is one net change" {
  anns: List<(Text, Text, Level)> = [("ann", "#", 1), ("ann", "a/#", 2), ("ann", "a/+", 2)]
  bos: List<(Text, Text, Level)> = [("bo", "a/#", 0), ("bo", "a/b", 1), ("bo", "c", 0)]

  // In one of these orders, "a/#" disappears partway and comes back.
  var hub = hub_of(if each(true, false) { anns + bos } else { anns.reversed() + bos })
  expect hub.covering() == ["# at 1", "a/# at 2"]
  expect described(hub.index.unsubscribe_all("ann"))
    == ["start a/b at 1", "start c at 0", "change a/# to 0", "stop #"]
}

test "of # and +/#, the higher is kept, and # at equal levels" {
  var hub = Hub {}
  expect hub.subscribe("ann", "#", 0) == ["start # at 0"]
  expect hub.subscribe("bo", "+/#", 1) == ["start +/# at 1", "stop #"]
  expect hub.subscribe("ann", "#", 1) == ["start # at 1", "stop +/#"]
  expect hub.subscribe("ann", "#", 0) == ["start +/# at 1", "stop #"]
  expect hub.unsubscribe("bo", "+/#") == ["start # at 0", "stop +/#"]
}

test "it takes one pattern to cover" {
  var hub = hub_of([("ann", "a", 2), ("ann", "a/+/#", 2)])
  expect hub.subscribe("bo", "a/#", 1) == ["start a/# at 1"]
  expect hub.covering() == ["a at 2", "a/# at 1", "a/+/# at 2"]
}

test "a change without levels equals one that's built from its two sets" {
  var hub = hub_of([("ann", "a/b", 0)])
  (narrow, wide) = (Set.of([Pattern.parse("a/b")]), Set.of([Pattern.parse("a/#")]))
  expect hub.index.subscribe("bo", Pattern.parse("a/#"))
    == Change { appeared: wide, disappeared: narrow }
  expect hub.index.unsubscribe_all("bo") == Change { appeared: narrow, disappeared: wide }
}
