// A hub whose own claims follow from the package's, for each kind of change and lookup.
// slow/publish.sh releases it.

import hub/topics { Level, Pattern, TopicIndex }

fn join(edit index: TopicIndex<Text>, name: Text, pattern: Pattern, level: Level) {
  claim index.level_of(name, pattern) == level

  _ = index.subscribe(name, pattern, level)
}

fn drop(edit index: TopicIndex<Text>, name: Text, pattern: Pattern) {
  claim not index.is_subscribed(name, pattern)

  _ = index.unsubscribe(name, pattern)
}

fn leave(edit index: TopicIndex<Text>, name: Text) {
  claim every pattern: Pattern { not index.is_subscribed(name, pattern) }

  _ = index.unsubscribe_all(name)
}

fn reconnect(edit index: TopicIndex<Text>, from: Text, to: Text) {
  claim every pattern: Pattern {
    if (old index).is_subscribed(from, pattern) { index.is_subscribed(to, pattern) }
  }

  _ = index.move_subscriptions(from, to)
}

fn readers(index: TopicIndex<Text>, topic: Str) -> List<Text> {
  claim result.all_distinct(name => name)

  index.lookup(topic).map(recipient => recipient.subscriber)
}

fn requests(index: TopicIndex<Text>) -> Map<Pattern, Level> {
  claim every pattern: Pattern { if result.has(pattern) { index.covering().has(pattern) } }

  index.covering_levels()
}

fn main() {
  var index = TopicIndex<Text>.new()
  for name in ["c1", "bo", "cy"] { join(edit index, name, Pattern.parse("a/#"), 1) }
  drop(edit index, "bo", Pattern.parse("a/#"))
  leave(edit index, "cy")
  reconnect(edit index, "c1", "c2")
  Console.print("{readers(index, "a/b")} {requests(index).size}")
}
