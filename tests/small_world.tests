// Compares the index with the model on generated steps, in a world so small that every topic can be
// tried.

import topics { Change, Level, Pattern, TopicIndex }
import ./helpers { texts_of }
import ./model
import ./source { Source }

type Name = ann | bo | cy
type Subscriptions = Map<(Name, Text), Level>

// A number picks one of the model's patterns, or for `share` and `end`, a subscription so far.
type Step =
  | subscribe(Name, u8)
  | share(Name, u8)
  | unsubscribe(Name, u8)
  | end(u8)
  | leave(Name)
  | move(Name, Name)

// Takes a step in both the index and the model. The level is for a step that subscribes.
fn take_step(
  edit index: TopicIndex<Name>,
  edit filed: Subscriptions,
  step: Step,
  level: Level = 0,
) -> Change {
  (name, text) = match step {
    :share(name, pick) if not filed.is_empty() =>
      (name, copy filed.key_at(Int(pick) % filed.size).1)
    :end(pick) if not filed.is_empty() => copy filed.key_at(Int(pick) % filed.size)
    :end(_) => return Change {}
    :leave(name) => {
      filed.retain(((other, _), _) => other != name)
      return index.unsubscribe_all(name)
    }
    :move(from, to) => {
      expect index.move_subscriptions(from, to) == model.move(edit filed, from, to)
      return Change {}  // The source is told nothing.
    }
    :subscribe(name, pick) | :share(name, pick) | :unsubscribe(name, pick) =>
      (name, Text(model.pattern(pick)))
  }

  if step is :subscribe(_, _) | :share(_, _) {
    filed[(name, text)] = level
    index.subscribe(name, Pattern.parse(text), level)
  } else {
    filed.swap_remove((name, text))
    index.unsubscribe(name, Pattern.parse(text))
  }
}

test "an upstream source that follows the changes has the covering patterns" (steps: List<Step>) {
  var index = TopicIndex<Name>.new(), filed = Subscriptions(), source = Source {}
  for step in steps {
    source.follow(take_step(edit index, edit filed, step))
    upstream = Set.of(source.levels.keys())
    patterns = Set.of(filed.map(((_, text), _) => text))
    expect upstream == model.covering(patterns)
    expect upstream == Set.of(texts_of(index.covering().keys()))
    expect model.topics_matching(upstream) == model.topics_matching(patterns)
  }
}

// At no point in a change may a topic be served below the level that's wanted for it both before
// the change and after it.
fn follow_without_a_gap(edit source: Source, change: Change, wanted: model.Levels) {
  served_before = model.topic_levels(source.levels)
  needed =
    wanted.filter_map((topic, level) => (copy topic, min(level, try served_before.get(topic))))
  source.follow_closely(change, partway => {
    served = model.topic_levels(partway)
    for (topic, level) in needed {
      expect served.get(topic) is some(fetched) and fetched >= level
    }
  })
}

test "a source that follows the changes has each topic at the level that's wanted" (
  steps: List<(Step, Level)>,
) {
  var index = TopicIndex<Name>.new(), filed = Subscriptions(), source = Source {}
  for (step, level) in steps {
    change = take_step(edit index, edit filed, step, level)
    levels = model.highest(filed.map(((_, text), wanted) => (copy text, Int(wanted))))
    expect change.is_empty() == (source.levels == model.covering_levels(levels))

    follow_without_a_gap(edit source, change, wanted: model.topic_levels(levels))
    expect source.levels == model.covering_levels(levels)
    expect source.levels == Map.of_pairs(
      index.covering_levels().map((pattern, fetched) => (pattern.text(), Int(fetched)))
    )
    expect model.topic_levels(source.levels) == model.topic_levels(levels)
  }
}

test "lookups agree with trying every subscription" (steps: List<(Step, Level)>) {
  var index = TopicIndex<Name>.new(), filed = Subscriptions()
  for (step, level) in steps { _ = take_step(edit index, edit filed, step, level) }

  for text in model.patterns {
    for name in Name.all {
      expect index.is_subscribed(name, Pattern.parse(text)) == filed.has((name, text))
      expect index.level_of(name, Pattern.parse(text)) == filed.get((name, text))
      expect index.patterns_of(name).has(Pattern.parse(text)) == filed.has((name, text))
    }
  }

  for name in Name.all {
    expect index.patterns_of(name).size == filed.count(((other, _), _) => other == name)
  }

  for topic in model.topics {
    recipients = index.lookup(topic)
    expected = filed.filter(((_, text), _) => model.matches(text, topic))
    expect recipients.size == Set.of(expected.map(((name, _), _) => name)).size
    expect recipients.sum(recipient => recipient.matches.size) == expected.size

    var returned = Set<(Name, Text)>()
    for recipient in recipients {
      own = expected.filter(((name, _), _) => name == recipient.subscriber)
      expect own.values().max() == recipient.level

      texts = recipient.matches.map(found => found.pattern.text())
      expect texts == model.most_specific_first(texts)
      for at, found in recipient.matches {
        text = found.pattern.text()
        returned.add((recipient.subscriber, text))
        expect model.captures(text, topic) == (found.captures, found.remainder)
        expect not recipient.matches[at + 1..].any(
          later => model.covers(text, later.pattern.text())
        )
      }
    }

    expect returned == Set.of(expected.keys())
  }
}
