// A wildcard topic index for a message hub. It finds the subscribers whose patterns match a topic,
// and keeps the covering patterns, which are all that the hub has to forward to its own source.

pub module

import ./cover { Cover }
import ./pattern

pub type Pattern = pattern.Pattern
pub type PatternError = pattern.PatternError
pub type Segment = pattern.Segment
pub type Change = cover.Change

// S is whatever identifies a subscriber, such as an Int or a Text.
pub type TopicIndex<S: Key + Copy + Owned> { cover: Cover, subscribers: Map<Pattern, Set<S>> }

// A subscriber that's interested in a topic, with each of its patterns that matched. A match comes
// before those whose patterns cover its own, and is shared by all who have that pattern.
pub data Recipient<S: Owned> { subscriber: S, matches: List<Frozen<Match>> }

pub data Match {
  pattern: Pattern,
  captures: List<Text>,   // The segment that each `+` matched.
  remainder: List<Text>,  // The segments that a final `#` matched.
}

pub fn TopicIndex.new() -> TopicIndex<S> { TopicIndex { cover: Cover.new(), subscribers: Map() } }

pub fn TopicIndex.is_subscribed(self, subscriber: S, pattern: Pattern) -> Bool {
  @subscribers.get(pattern) is some(subscribers) and subscribers.has(subscriber)
}

// Returns the patterns that no other single pattern covers.
pub fn TopicIndex.covering(self) -> read Set<Pattern> { @cover.covering }

// Files a subscriber under a pattern. Doing that a second time changes nothing.
pub fn TopicIndex.subscribe(edit self, subscriber: S, pattern: Pattern) -> Change {
  is_new = not @subscribers.has(pattern)
  @subscribers.get_or_insert(pattern, Set()).add(subscriber)
  if is_new { @cover.add(pattern) } else { Change {} }
}

// Ends a subscription, if there is one. The pattern stays until its last subscriber has left.
pub fn TopicIndex.unsubscribe(edit self, subscriber: S, pattern: Pattern) -> Change {
  edit subscribers = @subscribers.get(pattern) else return Change {}
  subscribers.swap_remove(subscriber)
  if not subscribers.is_empty() { return Change {} }

  @subscribers.swap_remove(pattern)
  @cover.remove(pattern)
}

// Returns each subscriber that has a pattern that matches the topic, once.
pub fn TopicIndex.lookup(self, topic: Str) -> List<Recipient<S>> {
  segments = topic.split('/').list()
  var matches_of = Map<S, List<Frozen<Match>>>()
  for pattern in @cover.filed.patterns_covering(Pattern.of_topic(topic)) {
    found = Frozen.of(Match.of(pattern, segments))
    for subscriber in @subscribers[pattern] { matches_of.get_or_insert(subscriber, []).push(found) }
  }

  var recipients = List<Recipient<S>>()
  for (subscriber, matches) in take matches_of.into_list() {
    recipients.push(Recipient { subscriber, matches })
  }

  recipients
}

fn Match.of(pattern: Pattern, topic: [Str]) -> Match {
  var captures = List<Text>()
  for at, segment in pattern.stem.value {
    if segment is :wildcard { captures.push(topic[at]) }
  }

  Match { pattern, captures, remainder: topic[pattern.stem.size..].map(segment => Text(segment)) }
}
