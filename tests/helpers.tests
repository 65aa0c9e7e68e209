// An index that takes and answers plain text, to keep the worked examples short.

import topics { Change, Level, Pattern, TopicIndex }

pub data Hub { index: TopicIndex<Text> = TopicIndex.new() }

pub fn hub_of(subscriptions: [(Text, Text, Level)]) -> Hub {
  var hub = Hub {}
  for (name, text, level) in subscriptions {
    _ = hub.index.subscribe(name, Pattern.parse(text), level)
  }

  hub
}

pub fn texts_of(patterns: [Pattern]) -> List<Text> { patterns.map(pattern => pattern.text()) }

// Describes a change, in the order that a hub acts on it.
pub fn described(change: Change) -> List<Text> {
  change.appeared.map(pattern => "start {pattern} at {change.level_of(pattern)}").sorted()
    + change.changed.map(pattern => "change {pattern} to {change.level_of(pattern)}").sorted()
    + change.disappeared.map(pattern => "stop {pattern}").sorted()
}

pub fn Hub.subscribe(edit self, name: Text, text: Str, level: Level? = none) -> List<Text> {
  pattern = Pattern.parse(text)
  described(
    if level is some(given) {
      @index.subscribe(name, pattern, given)
    } else {
      @index.subscribe(name, pattern)
    }
  )
}

pub fn Hub.unsubscribe(edit self, name: Text, text: Str) -> List<Text> {
  described(@index.unsubscribe(name, Pattern.parse(text)))
}

pub fn Hub.covering(self) -> List<Text> {
  @index.covering_levels().map((pattern, level) => "{pattern} at {level}").sorted()
}

pub fn Hub.patterns_of(self, name: Text) -> List<Text> {
  texts_of(@index.patterns_of(name)).sorted()
}

pub fn Hub.recipients(self, topic: Str) -> List<Text> {
  @index.lookup(topic).map(recipient => "{recipient.subscriber} at {recipient.level}").sorted()
}

// Returns each recipient's patterns that matched, in order.
pub fn Hub.matches(self, topic: Str) -> List<List<Text>> {
  @index.lookup(topic).map(recipient => recipient.matches.map(found => found.pattern.text()))
}

// Returns what the `+`s and the `#` stood for in a recipient's most specific match.
pub fn Hub.captures(self, name: Str, topic: Str) -> (List<Text>, List<Text>) {
  recipients = @index.lookup(topic)
  recipient = recipients.first_where(found => found.subscriber == name) else panic("no {name}")
  (recipient.matches[0].captures, recipient.matches[0].remainder)
}
