// A wildcard topic index for a message hub. It finds the subscribers whose patterns match a topic,
// and keeps the covering patterns, which are all that the hub has to forward to its own source.

pub module

import ./cover { Cover }
import ./multimap { MultiMap }
import ./pattern

pub type Pattern = pattern.Pattern
pub type PatternError = pattern.PatternError
pub type Segment = pattern.Segment
pub type Change = cover.Change

// S is whatever identifies a subscriber, such as an Int or a Text.
pub type TopicIndex<S: Key + Copy + Owned> {
  cover: Cover,
  subscribers: MultiMap<Pattern, S>,
  patterns: MultiMap<S, Pattern>,
}

// A subscriber that's interested in a topic, with each of its patterns that matched. A match comes
// before those whose patterns cover its own, and is shared by all who have that pattern.
pub data Recipient<S: Owned> { subscriber: S, matches: List<Frozen<Match>> }

pub data Match {
  pattern: Pattern,
  captures: List<Text>,   // The segment that each `+` matched.
  remainder: List<Text>,  // The segments that a final `#` matched.
}

pub fn TopicIndex.new() -> TopicIndex<S> {
  TopicIndex { cover: Cover.new(), subscribers: MultiMap.new(), patterns: MultiMap.new() }
}

pub fn TopicIndex.is_subscribed(self, subscriber: S, pattern: Pattern) -> Bool {
  @subscribers.has(pattern, subscriber)
}

// Returns the patterns that a subscriber is filed under.
pub fn TopicIndex.patterns_of(self, subscriber: S) -> List<Pattern> {
  if @patterns.sets.get(subscriber) is some(patterns) { patterns.keys() } else { [] }
}

// Returns the patterns that no other single pattern covers.
pub fn TopicIndex.covering(self) -> read Set<Pattern> { @cover.covering }

// Files a subscriber under a pattern. Doing that a second time changes nothing.
pub fn TopicIndex.subscribe(edit self, subscriber: S, pattern: Pattern) -> Change {
  is_new = not @subscribers.sets.has(pattern)
  @subscribers.add(pattern, subscriber)
  @patterns.add(subscriber, pattern)
  if is_new { @cover.add(pattern) } else { Change {} }
}

// Ends a subscription, if there is one. The pattern stays until its last subscriber has left.
pub fn TopicIndex.unsubscribe(edit self, subscriber: S, pattern: Pattern) -> Change {
  @subscribers.remove(pattern, subscriber)
  @patterns.remove(subscriber, pattern)
  if @subscribers.sets.has(pattern) { Change {} } else { @cover.remove(pattern) }
}

// Ends all of a subscriber's subscriptions as one change, so a pattern of its own that would be
// uncovered partway through isn't reported.
pub fn TopicIndex.unsubscribe_all(edit self, subscriber: S) -> Change {
  var change = Change {}
  for pattern in @patterns_of(subscriber) { change.include(@unsubscribe(subscriber, pattern)) }
  change
}

// Returns each subscriber that has a pattern that matches the topic, once.
pub fn TopicIndex.lookup(self, topic: Str) -> List<Recipient<S>> {
  segments = topic.split('/').list()
  var matches_of = Map<S, List<Frozen<Match>>>()
  for pattern in @cover.filed.patterns_covering(Pattern.of_topic(topic)) {
    found = Frozen.of(Match.of(pattern, segments))
    for subscriber in @subscribers.sets[pattern] {
      matches_of.get_or_insert(subscriber, []).push(found)
    }
  }

  var recipients = List<Recipient<S>>()
  for (subscriber, matches) in take matches_of.into_list() {
    recipients.push(Recipient { subscriber, matches })
  }

  recipients
}

fn Match.of(pattern: Pattern, topic: [Str]) -> Match {
  var captures = List<Text>()
  for at, segment in pattern.stem.value {
    if segment is :wildcard { captures.push(topic[at]) }
  }

  Match { pattern, captures, remainder: topic[pattern.stem.size..].map(segment => Text(segment)) }
}
