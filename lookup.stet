// How a lookup turns the patterns that match a topic into recipients.

part of topics

// What a lookup has found for one subscriber so far.
type Delivery { matches: List<Frozen<Match>> = [], level: Level = 0 }

// Takes the filed patterns that match a topic, and gathers each of their subscribers' matches.
fn TopicIndex.deliveries_for(self, patterns: [Pattern], topic: Str) -> Map<S, Delivery> {
  proved require is_most_specific_first(patterns)
  proved require every p in patterns { @audiences.has(p) and is_match(p, topic.parts('/')) }
  claim every s: S, p: Pattern {
    is_delivered(result, s, p) == (@is_subscribed(s, p) and patterns.has(p))
  }

  claim every _, delivery in result {
    are_from(delivery.matches, topic.parts('/')) and are_in_order(delivery.matches)
  }

  claim every s, delivery in result { @is_highest(delivery.level, s, patterns) }

  segments = topic.split('/').list()
  var deliveries = Map<S, Delivery>()
  for at, pattern in patterns {
    invariant every _, delivery in deliveries { are_from(delivery.matches, topic.parts('/')) }
    invariant every s: S, p: Pattern {
      is_delivered(deliveries, s, p) == (@is_subscribed(s, p) and patterns[..at].has(p))
    }

    invariant every _, delivery in deliveries { are_in_order(delivery.matches) }
    invariant every s, delivery in deliveries { @is_highest(delivery.level, s, patterns[..at]) }

    prove patterns.has(pattern)
    prove every earlier in patterns[..at] { is_more_specific(earlier, pattern) }
    audience = @audiences.get(pattern) else panic("a filed pattern has an audience")
    hand_out(edit deliveries, audience.levels, Frozen.of(Match.of(pattern, segments)))
  }

  deliveries
}

// Adds a match to the delivery of each subscriber that has its pattern.
fn hand_out<S: Key + Copy + Owned>(
  edit deliveries: Map<S, Delivery>,
  levels: Map<S, Level>,
  found: Frozen<Match>,
) {
  claim every s: S {
    if levels.get(s) is some(wanted) {
      earlier = (old deliveries).get(s) else Delivery {}
      deliveries.get(s) is some(delivery)
        and delivery.matches == earlier.matches + [found]
        and delivery.level == max(earlier.level, wanted)
    } else {
      deliveries.get(s) == (old deliveries).get(s)
    }
  }

  for subscriber, wanted in levels {
    edit delivery = deliveries.get_or_insert(subscriber, Delivery {})
    delivery.matches.push(found)
    delivery.level = max(delivery.level, wanted)
  }
}

// Moves the lists, where `map` would copy each one.
fn into_recipients<S: Key + Copy + Owned>(take deliveries: Map<S, Delivery>) -> List<Recipient<S>> {
  claim result == (old deliveries).entry_list().map(entry => Recipient {
    subscriber: entry.key,
    matches: entry.value.matches,
    level: entry.value.level,
  })

  var recipients = List<Recipient<S>>()
  for (subscriber, Delivery { matches, level }) in take deliveries.into_list() {
    recipients.push(Recipient { subscriber, matches, level })
  }

  recipients
}

fn Match.of(pattern: Pattern, topic: [Str]) -> Match {
  proved require pattern.stem.size <= topic.size
  claim result.pattern == pattern and result.is_from(topic)

  var captures = List<Text>()
  for at, segment in pattern.stem.value {
    invariant captures == wildcard_positions(pattern, at).map(position => topic[position])

    if segment is :wildcard { captures.push(topic[at]) }
  }

  Match { pattern, captures, remainder: topic[pattern.stem.size..].map(segment => Text(segment)) }
}

// The claims about a lookup are written in terms of these definitions.

// Whether a match holds the segments of this topic that its wildcards stand for.
pub spec fn Match.is_from(self, topic: [[u8]]) -> Bool {
  @pattern.stem.size <= topic.size
    and @captures
      == wildcard_positions(@pattern, @pattern.stem.size).map(position => topic[position])
    and @remainder == topic[@pattern.stem.size..]
}

// Where the `+`s are, among the first `count` segments of a pattern.
spec fn wildcard_positions(pattern: Pattern, count: Int) -> [Int] {
  range_list(0, count).filter(at => pattern.stem.get(at) is some(:wildcard))
}

// Whether there's at least one match, and each holds the segments of this topic.
spec fn are_from(matches: [Frozen<Match>], topic: [[u8]]) -> Bool {
  matches.size > 0 and every found in matches { found.value.is_from(topic) }
}

spec fn are_in_order(matches: [Frozen<Match>]) -> Bool {
  every j in 0..matches.size {
    every i in 0..j { is_more_specific(matches[i].pattern, matches[j].pattern) }
  }
}

spec fn has_pattern(matches: [Frozen<Match>], pattern: Pattern) -> Bool {
  any found in matches { found.pattern == pattern }
}

// Whether a subscriber's delivery has a match for this pattern.
spec fn is_delivered<S: Key + Copy + Owned>(
  deliveries: Map<S, Delivery>,
  subscriber: S,
  pattern: Pattern,
) -> Bool {
  deliveries.get(subscriber) is some(delivery) and has_pattern(delivery.matches, pattern)
}

// Whether this is the highest level at which a subscriber has any of these patterns.
spec fn TopicIndex.is_highest(self, level: Level, subscriber: S, patterns: [Pattern]) -> Bool {
  (any pattern in patterns { @level_of(subscriber, pattern) == level })
    and every pattern in patterns {
      if @level_of(subscriber, pattern) is some(wanted) { wanted <= level }
    }
}
