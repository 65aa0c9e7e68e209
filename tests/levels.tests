// Worked examples of delivery levels. These tests see only what a caller would.

import topics { Level, Pattern, TopicIndex }

type Hub { index: TopicIndex<Text> = TopicIndex.new() }

fn hub_of(subscriptions: [(Text, Text, Level)]) -> Hub {
  var hub = Hub {}
  for (name, text, level) in subscriptions {
    _ = hub.index.subscribe(name, Pattern.parse(text), level)
  }

  hub
}

fn Hub.recipients(self, topic: Str) -> List<Text> {
  @index.lookup(topic).map(recipient => "{recipient.subscriber} at {recipient.level}").sorted()
}

test "a recipient's level is the highest of its own subscriptions that match" {
  hub = hub_of([("ann", "a/b", 0), ("ann", "a/#", 1), ("ann", "c", 2), ("bo", "a/b", 2)])
  expect hub.recipients("a/b") == ["ann at 1", "bo at 2"]
  expect hub.recipients("a") == ["ann at 1"]

  recipients = hub.index.lookup("a/b").sorted_by(recipient => recipient.subscriber[..])
  expect recipients[0].matches.map(found => found.pattern.text()) == ["a/b", "a/#"]
}
