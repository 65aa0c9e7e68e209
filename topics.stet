// A wildcard topic index for a message hub. It finds the subscribers whose patterns match a topic,
// and keeps the covering patterns, which are all that the hub has to forward to its own source.

pub module

// A panic or an endless loop could take a whole hub down.
// A hub's release checks loops and generic code's guards again, without the claims. So where only a
// claim shows that a key is there, generic code has an `else panic`, which `claim never panics`
// rules out.
must only panic explicitly
must terminate

part lookup

import ./audience { Audience }
import ./change
import ./cover { Cover, covering_matches_the_same_topics }
import ./displacing { is_displaced }
import ./level { rank }
import ./multimap { MultiMap }
import ./pattern {
  is_cover, is_match, is_more_specific, is_most_specific_first, no_cover_comes_first,
}

pub type Pattern = pattern.Pattern
pub type PatternError = pattern.PatternError
pub type Segment = pattern.Segment
pub type Level = level.Level
pub type Change = change.Change

// S is whatever identifies a subscriber, such as an Int or a Text.
pub type TopicIndex<S: Key + Copy + Owned> {
  cover: Cover,
  audiences: Map<Pattern, Audience<S>>,
  patterns: MultiMap<S, Pattern>,
}
  claim every _, audience in @audiences { not audience.levels.is_empty() }
  claim every pattern: Pattern {
    @cover.filed.get(pattern) == @audiences.get(pattern)?.level()
  }
  claim every subscriber: S, pattern: Pattern {
    @patterns.has(subscriber, pattern)
      == (@audiences.get(pattern) is some(audience) and audience.levels.has(subscriber))
  }

// A subscriber that's interested in a topic, with each of its patterns that matched, the most
// specific first. A match is shared by all who have that pattern.
pub data Recipient<S: Owned> {
  subscriber: S,
  matches: List<Frozen<Match>>,
  level: Level = 0,  // The highest among its own subscriptions that matched.
}

// One pattern that matched a topic, and the segments that its wildcards stood for.
pub data Match {
  pattern: Pattern,
  captures: List<Text>,   // The segment that each `+` matched.
  remainder: List<Text>,  // The segments that a final `#` matched.
}

pub fn TopicIndex.new() -> TopicIndex<S> {
  claim every subscriber: S, pattern: Pattern { not result.is_subscribed(subscriber, pattern) }

  TopicIndex { cover: Cover.new(), audiences: Map(), patterns: MultiMap.new() }
}

pub fn TopicIndex.is_subscribed(self, subscriber: S, pattern: Pattern) -> Bool {
  @level_of(subscriber, pattern) is not none
}

// Returns a subscription's level, or none if there's no such subscription.
pub fn TopicIndex.level_of(self, subscriber: S, pattern: Pattern) -> Level? {
  audience = try @audiences.get(pattern)
  audience.levels.get(subscriber)
}

// Returns the patterns that a subscriber is filed under, each once.
pub fn TopicIndex.patterns_of(self, subscriber: S) -> List<Pattern> {
  claim every pattern: Pattern { result.has(pattern) == @is_subscribed(subscriber, pattern) }
  claim result.all_distinct(pattern => pattern)

  @patterns.values_of(subscriber)
}

// Returns the patterns that no other single pattern covers at as high a level.
pub fn TopicIndex.covering(self) -> read Set<Pattern> {
  claim every pattern: Pattern {
    result.has(pattern)
      == (@filed_level(pattern) is some(level) and every wide: Pattern {
        if @filed_level(wide) is some(wide_level) {
          not is_displaced(pattern, level, wide, wide_level)
        }
      })
  }

  // A hub that forwards only these misses no topic, and gets none that nobody wants.
  claim every topic: Text {
    (any wide in result { is_match(wide, topic.parts('/')) })
      == any pattern: Pattern { @is_filed(pattern) and is_match(pattern, topic.parts('/')) }
  } by {
    covering_matches_the_same_topics(@cover, topic.parts('/'), 0)
  }

  prove every pattern: Pattern { @is_filed(pattern) == (@filed_level(pattern) is not none) }

  @cover.covering
}

// Returns each covering pattern with its level. Unlike `covering`, it makes a copy.
pub fn TopicIndex.covering_levels(self) -> Map<Pattern, Level> {
  claim every pattern: Pattern {
    result.get(pattern) == if @covering().has(pattern) { @filed_level(pattern) } else { none }
  }

  // Nobody is served below their level, and nothing is fetched at a higher one than somebody wants.
  claim every topic: Text, level: Level {
    (any wide, fetched in result { is_match(wide, topic.parts('/')) and fetched >= level })
      == any s: S, p: Pattern {
        is_match(p, topic.parts('/')) and @level_of(s, p) is some(wanted) and wanted >= level
      }
  } by {
    covering_matches_the_same_topics(@cover, topic.parts('/'), level)
  }

  var levels = Map<Pattern, Level>()
  for pattern in @cover.covering { levels[pattern] = @cover.filed.level_of(pattern) }
  levels
}

// Files a subscriber under a pattern. Doing that again replaces the subscription's level.
pub fn TopicIndex.subscribe(
  edit self,
  subscriber: S,
  pattern: Pattern,
  level: Level = 0,
) -> Change {
  claim every s: S, p: Pattern {
    @level_of(s, p)
      == if s == subscriber and p == pattern { level } else { (old self).level_of(s, p) }
  }

  claim result.is_between((old self).covering(), @covering())
  claim result.has_levels_between(old @cover, @cover)

  edit audience = @audiences.get_or_insert(pattern, Audience.new())
  from = audience.level()
  audience.put(subscriber, level)
  to = audience.level()
  @patterns.add(subscriber, pattern)
  @cover.put(pattern, from, to)
}

// Ends a subscription, if there is one. The pattern stays until its last subscriber has left.
pub fn TopicIndex.unsubscribe(edit self, subscriber: S, pattern: Pattern) -> Change {
  claim every s: S, p: Pattern {
    @level_of(s, p)
      == if s == subscriber and p == pattern { none } else { (old self).level_of(s, p) }
  }

  claim result.is_between((old self).covering(), @covering())
  claim result.has_levels_between(old @cover, @cover)
  claim @cover.has_fallen_from(old @cover)

  edit audience = @audiences.get(pattern) else return Change {}
  from = audience.level()
  audience.remove(subscriber)
  to = audience.level()
  if to is none { @audiences.swap_remove(pattern) }
  @patterns.remove(subscriber, pattern)
  @cover.put(pattern, from, to)
}

// Ends all of a subscriber's subscriptions as one change, so a pattern of its own that would be
// uncovered partway through isn't reported.
pub fn TopicIndex.unsubscribe_all(edit self, subscriber: S) -> Change {
  claim every s: S, p: Pattern {
    @level_of(s, p) == if s == subscriber { none } else { (old self).level_of(s, p) }
  }

  claim result.is_between((old self).covering(), @covering())
  claim result.has_levels_between(old @cover, @cover)

  // Covered patterns go first. One that was uncovered partway would have to search its branches.
  var patterns = @patterns_of(subscriber)
  patterns.sort_by_int(pattern => Int(@cover.covering.has(pattern)))

  var change = Change {}
  for at, pattern in patterns {
    invariant change.is_between((old self).covering(), @covering())
    invariant change.has_levels_between(old @cover, @cover) and @cover.has_fallen_from(old @cover)
    invariant every s: S, p: Pattern {
      @level_of(s, p)
        == if s == subscriber and patterns[..at].has(p) { none } else { (old self).level_of(s, p) }
    }

    change.include(@unsubscribe(subscriber, pattern))
  }

  change
}

// Moves all of a subscriber's subscriptions to another id, and returns how many left the old one.
// A pattern that both have is kept at the higher of their levels. So the covering patterns and
// their levels stay as they were, and there's nothing to tell the source.
pub fn TopicIndex.move_subscriptions(edit self, from: S, to: S) -> Int {
  claim result == if from == to { 0 } else { (old self).patterns_of(from).size }
  claim if result == 0 { identical(self, old self) }
  claim every s: S, p: Pattern {
    @level_of(s, p) == (old self).level_after_move(s, p, from, to)
  }

  // The source is told nothing, so what it was last told has to stay right.
  claim identical(@covering(), (old self).covering())
  claim every p: Pattern { @filed_level(p) == (old self).filed_level(p) }

  // The new id gets just the messages that either would have, at the higher of their levels, and
  // the old id gets none.
  claim every topic: Text, level: Level {
    @wants(to, topic, level)
      == ((old self).wants(from, topic, level) or (old self).wants(to, topic, level))
  }

  claim from == to or every topic: Text { not @wants(from, topic, 0) }
  claim never panics

  if from == to { return 0 }

  patterns = @patterns_of(from)
  for at, pattern in patterns {
    invariant every s: S, p: Pattern {
      @level_of(s, p)
        == if patterns[..at].has(p) {
          (old self).level_after_move(s, p, from, to)
        } else {
          (old self).level_of(s, p)
        }
    }

    @move_one(pattern, from, to)
  }

  patterns.size
}

// Returns each subscriber that has a pattern that matches the topic, once.
pub fn TopicIndex.lookup(self, topic: Str) -> List<Recipient<S>> {
  // Everyone who's interested is returned, with all of their patterns that match and no others.
  claim every s: S, p: Pattern {
    (any recipient in result {
      recipient.subscriber == s and has_pattern(recipient.matches, p)
    }) == (@is_subscribed(s, p) and is_match(p, topic.parts('/')))
  }

  claim every recipient in result { are_from(recipient.matches, topic.parts('/')) }

  // Each comes at the highest level of its own subscriptions that match.
  claim every recipient in result {
    every p: Pattern {
      if is_match(p, topic.parts('/')) and @level_of(recipient.subscriber, p) is some(wanted) {
        wanted <= recipient.level
      }
    }
  }

  claim every recipient in result {
    any p: Pattern {
      is_match(p, topic.parts('/')) and @level_of(recipient.subscriber, p) == recipient.level
    }
  }

  // Nobody is returned twice.
  claim every j in 0..result.size {
    every i in 0..j { result[i].subscriber != result[j].subscriber }
  }

  claim every recipient in result { are_in_order(recipient.matches) }

  // No match repeats, and a caller who takes the first never gets a catch-all in place of a
  // narrower pattern.
  claim every recipient in result {
    every j in 0..recipient.matches.size {
      every i in 0..j {
        recipient.matches[i].pattern != recipient.matches[j].pattern
          and not is_cover(recipient.matches[i].pattern, recipient.matches[j].pattern)
      }
    }
  } by {
    no_cover_comes_first()
  }

  claim never panics

  patterns = @cover.filed.trie.patterns_covering(Pattern.of_topic(topic))
  into_recipients(@deliveries_for(patterns, topic))
}

// Moves one subscription to another id.
fn TopicIndex.move_one(edit self, pattern: Pattern, from: S, to: S) {
  proved require @is_subscribed(from, pattern) and from != to
  claim every s: S, p: Pattern {
    @level_of(s, p)
      == if p == pattern {
        (old self).level_after_move(s, p, from, to)
      } else {
        (old self).level_of(s, p)
      }
  }

  claim identical(@cover, old @cover)

  edit audience = @audiences.get(pattern) else panic("a subscriber's pattern has an audience")
  audience.move(from, to)
  @patterns.remove(from, pattern)
  @patterns.add(to, pattern)
}

// A hub's own claims can use these definitions, which are never compiled.

// The highest level among a pattern's subscribers, or none if it has none.
pub spec fn TopicIndex.filed_level(self, pattern: Pattern) -> Level? {
  claim every s: S {
    if @level_of(s, pattern) is some(wanted) { result is some(highest) and wanted <= highest }
  }

  claim result is none or any s: S { @level_of(s, pattern) == result }

  prove if @audiences.get(pattern) is some(audience) {
    any s, level in audience.levels { @level_of(s, pattern) == level and level == audience.level() }
  }

  @cover.filed.get(pattern)
}

// Whether anyone is subscribed to a pattern.
pub spec fn TopicIndex.is_filed(self, pattern: Pattern) -> Bool {
  any subscriber: S { @is_subscribed(subscriber, pattern) }
}

// The level that a subscription has once one id's have moved to another, or none if it's not there.
pub spec fn TopicIndex.level_after_move(self, s: S, p: Pattern, from: S, to: S) -> Level? {
  if s != to {
    return if s == from { none } else { @level_of(s, p) }
  }

  (moved, own) = (@level_of(from, p), @level_of(to, p))
  if rank(moved) > rank(own) { moved } else { own }
}

// Whether a subscriber has a pattern that matches a topic, at this level or a higher one.
pub spec fn TopicIndex.wants(self, subscriber: S, topic: Str, level: Level) -> Bool {
  any p: Pattern {
    is_match(p, topic.parts('/')) and @level_of(subscriber, p) is some(wanted) and wanted >= level
  }
}
