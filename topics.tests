import ./model
import ./multimap { keys_of }

fn index_of(subscriptions: [(Text, Text)]) -> TopicIndex<Text> {
  var index = TopicIndex<Text>.new()
  for (name, text) in subscriptions { _ = index.subscribe(name, Pattern.parse(text)) }
  index
}

fn texts_of(patterns: Set<Pattern>) -> Set<Text> { Set.of(patterns.map(pattern => pattern.text())) }

test "a lookup returns the segments that the wildcards matched" {
  index = index_of([("ann", "+/3/+/#"), ("bo", "hq/4/#")])
  [ann] = index.lookup("hq/3/boiler/inlet/temp") else panic("only ann is interested")
  expect ann.subscriber == "ann" and ann.matches.size == 1
  expect ann.matches[0].captures == ["hq", "boiler"]
  expect ann.matches[0].remainder == ["inlet", "temp"]
}

test "no remainder isn't the same as an empty segment" {
  index = index_of([("ann", "a/#")])
  expect index.lookup("a")[0].matches[0].remainder == []
  expect index.lookup("a/")[0].matches[0].remainder == [""]
}

test "a subscriber is returned once, with its most specific match first" {
  index = index_of([("ann", "#"), ("ann", "a/b"), ("ann", "a/+"), ("ann", "a/b"), ("ann", "b")])
  recipients = index.lookup("a/b")
  expect recipients.size == 1
  expect recipients[0].matches.map(found => found.pattern.text()) == ["a/b", "a/+", "#"]
}

test "a longer stem comes first, then one without a remainder, then the leftmost literal" {
  order: List<Text> = ["a/b/c", "a/+/+", "+/b/c", "+/+/+", "a/b/c/#", "a/b/#", "+/+/#", "a/#", "#"]
  filed = if each(true, false) { order } else { order.reversed() }
  index = index_of(filed.map(text => ("ann", text)))
  expect index.lookup("a/b/c")[0].matches.map(found => found.pattern.text()) == order
}

test "every pattern that can match a topic is returned in order" {
  topic: Text = each("a", "/", "a/a/a", "a/b/c/d", "a//b/a/c/")
  var stems: List<Text> = [""], texts: List<Text> = ["#"]
  for segment in topic.split('/') {
    stems = stems.flat_map(stem => ["{stem}{segment}/", "{stem}+/"])
    texts.append(stems.map(stem => "{stem}#"))
  }

  texts.append(stems.map(stem => Text(stem.trim_suffix("/"))))
  filed = if each(true, false) { texts } else { texts.reversed() }
  index = index_of(filed.map(text => ("ann", text)))
  expect index.lookup(topic)[0].matches.map(found => found.pattern.text())
    == model.most_specific_first(texts)
}

test "a pattern stays until its last subscriber has left" {
  var index = index_of([("ann", "a/+"), ("bo", "a/+"), ("bo", "a/+")])
  pattern = Pattern.parse("a/+")
  expect index.unsubscribe("cy", pattern).is_empty()
  expect index.unsubscribe("bo", pattern).is_empty()
  expect index.lookup("a/b").map(recipient => recipient.subscriber) == ["ann"]
  expect index.unsubscribe("ann", pattern) == Change { disappeared: Set.of([pattern]) }
  expect index.lookup("a/b").is_empty() and index.covering().is_empty()
}

test "subscribing again replaces that subscription's level, and no other" {
  var index = index_of([("ann", "a/+"), ("ann", "b")])
  pattern = Pattern.parse("a/+")
  expect index.level_of("ann", pattern) == 0 and index.level_of("bo", pattern) is none

  _ = index.subscribe("bo", pattern, 1)
  _ = index.subscribe("ann", pattern, each(0, 1, 2))
  level: Level = each(0, 1, 2)
  _ = index.subscribe("ann", pattern, level)
  expect index.level_of("ann", pattern) == level
  expect index.level_of("bo", pattern) == 1 and index.level_of("ann", Pattern.parse("b")) == 0

  _ = index.subscribe("ann", pattern)
  expect index.level_of("ann", pattern) == 0
  _ = index.unsubscribe("bo", pattern)
  expect index.level_of("bo", pattern) is none
}

test "only 0, 1 and 2 are levels" {
  expect [-1, 0, 1, 2, 3].map(number => Level.of(number)) == [none, 0, 1, 2, none]
}

test "a subscriber's patterns are each listed once" {
  index = index_of([("ann", "a/+"), ("bo", "a/+"), ("ann", "#"), ("ann", "a/+"), ("bo", "b")])
  expect index.patterns_of("ann").map(pattern => pattern.text()).sorted() == ["#", "a/+"]
}

test "leaving altogether reports only the net change" {
  var index = index_of([("ann", "#"), ("ann", "a/#"), ("ann", "b"), ("bo", "a/x"), ("bo", "b")])
  change = index.unsubscribe_all("ann")
  expect texts_of(change.appeared).keys().sorted() == ["a/x", "b"]
  expect texts_of(change.disappeared).keys() == ["#"]
  expect index.patterns_of("ann").is_empty() and index.unsubscribe_all("ann").is_empty()
}

test "nothing is kept for subscribers that have left" {
  var index = index_of([("ann", "a/#"), ("ann", "b"), ("bo", "b")])
  _ = index.unsubscribe_all("ann")
  _ = index.unsubscribe("bo", Pattern.parse("b"))
  expect index.audiences.is_empty() and keys_of(index.patterns).is_empty()
}

test "a move keeps nothing for the old id, or for a new one that gets nothing" {
  var index = index_of([("ann", "a/#"), ("ann", "b")])
  expect index.move_subscriptions("ann", "bo") == 2 and index.move_subscriptions("ann", "cy") == 0
  expect keys_of(index.patterns) == ["bo"]
}

test "a pattern and a topic can have any number of segments" {
  deep = "a/".repeat(100_000)
  var index = index_of([("ann", "{deep}+"), ("bo", "#")])
  expect index.lookup("{deep}z").map(recipient => recipient.matches[0].captures) == [["z"], []]
  expect index.unsubscribe("bo", Pattern.parse("#")).appeared.size == 1
  expect index.unsubscribe("ann", Pattern.parse("{deep}+")).disappeared.size == 1
}

type Name = ann | bo | cy
type Subscriptions = Map<(Name, Text), Level>

// A number picks one of the model's patterns, or for `share` and `end`, a subscription so far.
type Step =
  | subscribe(Name, u8)
  | share(Name, u8)
  | unsubscribe(Name, u8)
  | end(u8)
  | leave(Name)
  | move(Name, Name)

// Takes a step in both the index and the model. The level is for a step that subscribes.
fn take_step(
  edit index: TopicIndex<Name>,
  edit filed: Subscriptions,
  step: Step,
  level: Level = 0,
) -> Change {
  (name, text) = match step {
    :share(name, pick) if not filed.is_empty() =>
      (name, copy filed.key_at(Int(pick) % filed.size).1)
    :end(pick) if not filed.is_empty() => copy filed.key_at(Int(pick) % filed.size)
    :end(_) => return Change {}
    :leave(name) => {
      filed.retain(((other, _), _) => other != name)
      return index.unsubscribe_all(name)
    }
    :move(from, to) => {
      expect index.move_subscriptions(from, to) == model.move(edit filed, from, to)
      return Change {}  // The source is told nothing.
    }
    :subscribe(name, pick) | :share(name, pick) | :unsubscribe(name, pick) =>
      (name, Text(model.pattern(pick)))
  }

  if step is :subscribe(_, _) | :share(_, _) {
    filed[(name, text)] = level
    index.subscribe(name, Pattern.parse(text), level)
  } else {
    filed.swap_remove((name, text))
    index.unsubscribe(name, Pattern.parse(text))
  }
}

test "an upstream source that follows the changes has the covering patterns" (steps: List<Step>) {
  var index = TopicIndex<Name>.new(), filed = Subscriptions(), upstream = Set<Text>()
  for step in steps {
    change = take_step(edit index, edit filed, step)
    expect not upstream.has_any(texts_of(change.appeared))
    expect upstream.has_all(texts_of(change.disappeared))
    upstream.add_all(texts_of(change.appeared))
    upstream.remove_all(texts_of(change.disappeared))

    patterns = Set.of(filed.map(((_, text), _) => text))
    expect upstream == model.covering(patterns) and upstream == texts_of(index.covering())
    expect model.topics_matching(upstream) == model.topics_matching(patterns)
  }
}

// Does what README.md tells a hub to. At no point may a topic be served below the level that's
// wanted for it both before the change and after it.
fn follow(edit upstream: model.Levels, change: Change, wanted: model.Levels) {
  served_before = model.topic_levels(upstream)
  needed =
    wanted.filter_map((topic, level) => (copy topic, min(level, try served_before.get(topic))))
  requests = change.appeared.keys() + change.changed.keys() + change.disappeared.keys()
  expect Set.of(requests).size == requests.size

  for pattern in requests {
    expect upstream.has("{pattern}") != change.appeared.has(pattern)
    if change.disappeared.has(pattern) {
      upstream.swap_remove("{pattern}")
    } else {
      expect upstream.put("{pattern}", change.level_of(pattern)) != change.level_of(pattern)
    }

    served = model.topic_levels(upstream)
    for (topic, level) in needed {
      expect served.get(topic) is some(fetched) and fetched >= level
    }
  }
}

test "a source that follows the changes has each topic at the level that's wanted" (
  steps: List<(Step, Level)>,
) {
  var index = TopicIndex<Name>.new(), filed = Subscriptions(), upstream = model.Levels()
  for (step, level) in steps {
    change = take_step(edit index, edit filed, step, level)
    levels = model.highest(filed.map(((_, text), wanted) => (copy text, Int(wanted))))
    expect change.is_empty() == (upstream == model.covering_levels(levels))

    follow(edit upstream, change, wanted: model.topic_levels(levels))
    expect upstream == model.covering_levels(levels)
    expect upstream == Map.of_pairs(
      index.covering_levels().map((pattern, fetched) => (pattern.text(), Int(fetched)))
    )
    expect model.topic_levels(upstream) == model.topic_levels(levels)
  }
}

test "lookups agree with trying every subscription" (steps: List<(Step, Level)>) {
  var index = TopicIndex<Name>.new(), filed = Subscriptions()
  for (step, level) in steps { _ = take_step(edit index, edit filed, step, level) }

  for text in model.patterns {
    for name in Name.all {
      expect index.is_subscribed(name, Pattern.parse(text)) == filed.has((name, text))
      expect index.level_of(name, Pattern.parse(text)) == filed.get((name, text))
      expect index.patterns_of(name).has(Pattern.parse(text)) == filed.has((name, text))
    }
  }

  for name in Name.all {
    expect index.patterns_of(name).size == filed.count(((other, _), _) => other == name)
  }

  for topic in model.topics {
    recipients = index.lookup(topic)
    expected = filed.filter(((_, text), _) => model.matches(text, topic))
    expect recipients.size == Set.of(expected.map(((name, _), _) => name)).size
    expect recipients.sum(recipient => recipient.matches.size) == expected.size

    var returned = Set<(Name, Text)>()
    for recipient in recipients {
      own = expected.filter(((name, _), _) => name == recipient.subscriber)
      expect own.values().max() == recipient.level

      texts = recipient.matches.map(found => found.pattern.text())
      expect texts == model.most_specific_first(texts)
      for at, found in recipient.matches {
        text = found.pattern.text()
        returned.add((recipient.subscriber, text))
        expect model.captures(text, topic) == (found.captures, found.remainder)
        expect not recipient.matches[at + 1..].any(
          later => model.covers(text, later.pattern.text())
        )
      }
    }

    expect returned == Set.of(expected.keys())
  }
}
