import ./tests/helpers { texts_of }
import ./tests/model
import ./multimap { keys_of }

fn index_of(subscriptions: [(Text, Text)]) -> TopicIndex<Text> {
  var index = TopicIndex<Text>.new()
  for (name, text) in subscriptions { _ = index.subscribe(name, Pattern.parse(text)) }
  index
}

test "a lookup returns the segments that the wildcards matched" {
  index = index_of([("ann", "+/3/+/#"), ("bo", "hq/4/#")])
  [ann] = index.lookup("hq/3/boiler/inlet/temp") else panic("only ann is interested")
  expect ann.subscriber == "ann" and ann.matches.size == 1
  expect ann.matches[0].captures == ["hq", "boiler"]
  expect ann.matches[0].remainder == ["inlet", "temp"]
}

test "no remainder isn't the same as an empty segment" {
  index = index_of([("ann", "a/#")])
  expect index.lookup("a")[0].matches[0].remainder == []
  expect index.lookup("a/")[0].matches[0].remainder == [""]
}

test "a subscriber is returned once, with its most specific match first" {
  index = index_of([("ann", "#"), ("ann", "a/b"), ("ann", "a/+"), ("ann", "a/b"), ("ann", "b")])
  recipients = index.lookup("a/b")
  expect recipients.size == 1
  expect recipients[0].matches.map(found => found.pattern.text()) == ["a/b", "a/+", "#"]
}

test "a longer stem comes first, then one without a remainder, then the leftmost literal" {
  order: List<Text> = ["a/b/c", "a/+/+", "+/b/c", "+/+/+", "a/b/c/#", "a/b/#", "+/+/#", "a/#", "#"]
  filed = if each(true, false) { order } else { order.reversed() }
  index = index_of(filed.map(text => ("ann", text)))
  expect index.lookup("a/b/c")[0].matches.map(found => found.pattern.text()) == order
}

test "every pattern that can match a topic is returned in order" {
  topic: Text = each("a", "/", "a/a/a", "a/b/c/d", "a//b/a/c/")
  var stems: List<Text> = [""], texts: List<Text> = ["#"]
  for segment in topic.split('/') {
    stems = stems.flat_map(stem => ["{stem}{segment}/", "{stem}+/"])
    texts.append(stems.map(stem => "{stem}#"))
  }

  texts.append(stems.map(stem => Text(stem.trim_suffix("/"))))
  filed = if each(true, false) { texts } else { texts.reversed() }
  index = index_of(filed.map(text => ("ann", text)))
  expect index.lookup(topic)[0].matches.map(found => found.pattern.text())
    == model.most_specific_first(texts)
}

test "a pattern stays until its last subscriber has left" {
  var index = index_of([("ann", "a/+"), ("bo", "a/+"), ("bo", "a/+")])
  pattern = Pattern.parse("a/+")
  expect index.unsubscribe("cy", pattern).is_empty()
  expect index.unsubscribe("bo", pattern).is_empty()
  expect index.lookup("a/b").map(recipient => recipient.subscriber) == ["ann"]
  expect index.unsubscribe("ann", pattern) == Change { disappeared: Set.of([pattern]) }
  expect index.lookup("a/b").is_empty() and index.covering().is_empty()
}

test "subscribing again replaces that subscription's level, and no other" {
  var index = index_of([("ann", "a/+"), ("ann", "b")])
  pattern = Pattern.parse("a/+")
  expect index.level_of("ann", pattern) == 0 and index.level_of("bo", pattern) is none

  _ = index.subscribe("bo", pattern, 1)
  _ = index.subscribe("ann", pattern, each(0, 1, 2))
  level: Level = each(0, 1, 2)
  _ = index.subscribe("ann", pattern, level)
  expect index.level_of("ann", pattern) == level
  expect index.level_of("bo", pattern) == 1 and index.level_of("ann", Pattern.parse("b")) == 0

  _ = index.subscribe("ann", pattern)
  expect index.level_of("ann", pattern) == 0
  _ = index.unsubscribe("bo", pattern)
  expect index.level_of("bo", pattern) is none
}

test "only 0, 1 and 2 are levels" {
  expect [-1, 0, 1, 2, 3].map(number => Level.of(number)) == [none, 0, 1, 2, none]
}

test "a subscriber's patterns are each listed once" {
  index = index_of([("ann", "a/+"), ("bo", "a/+"), ("ann", "#"), ("ann", "a/+"), ("bo", "b")])
  expect index.patterns_of("ann").map(pattern => pattern.text()).sorted() == ["#", "a/+"]
}

test "leaving altogether reports only the net change" {
  var index = index_of([("ann", "#"), ("ann", "a/#"), ("ann", "b"), ("bo", "a/x"), ("bo", "b")])
  change = index.unsubscribe_all("ann")
  expect texts_of(change.appeared.keys()).sorted() == ["a/x", "b"]
  expect texts_of(change.disappeared.keys()) == ["#"]
  expect index.patterns_of("ann").is_empty() and index.unsubscribe_all("ann").is_empty()
}

test "nothing is kept for subscribers that have left" {
  var index = index_of([("ann", "a/#"), ("ann", "b"), ("bo", "b")])
  _ = index.unsubscribe_all("ann")
  _ = index.unsubscribe("bo", Pattern.parse("b"))
  expect index.audiences.is_empty() and keys_of(index.patterns).is_empty()
}

test "a move keeps nothing for the old id, or for a new one that gets nothing" {
  var index = index_of([("ann", "a/#"), ("ann", "b")])
  expect index.move_subscriptions("ann", "bo") == 2 and index.move_subscriptions("ann", "cy") == 0
  expect keys_of(index.patterns) == ["bo"]
}

test "a pattern and a topic can have any number of segments" {
  deep = "a/".repeat(100_000)
  var index = index_of([("ann", "{deep}+"), ("bo", "#")])
  expect index.lookup("{deep}z").map(recipient => recipient.matches[0].captures) == [["z"], []]
  expect index.unsubscribe("bo", Pattern.parse("#")).appeared.size == 1
  expect index.unsubscribe("ann", Pattern.parse("{deep}+")).disappeared.size == 1
}
