// Laws about the package. This file is only here for its proofs, and users can't import it.
import ./change { Change }
import ./cover { Cover }
import ./displacing { is_as_wide }
import ./level { Level }
import ./pattern { Pattern, is_cover, is_match, written_parts }
import ./topics { Recipient, TopicIndex }
import ./trie { Trie }

// These three say which searches a call makes. They're for Int subscribers, since a proof for any
// type can't see what that type's own `==` calls, and importers could then assume no claim at all.

// A lookup makes one search, which follows only the branches that fit the topic.
pub fn lookup_searches_once(index: TopicIndex<Int>, topic: Str) -> List<Recipient<Int>> {
  claim Trie.patterns_covering.calls.size == 1 and Trie.patterns_covered_by never called

  index.lookup(topic)
}

// The search for what a pattern covers is only for a pattern that the change reports.
pub fn subscribe_searches_if_reported(
  edit index: TopicIndex<Int>,
  subscriber: Int,
  pattern: Pattern,
  level: Level,
) -> Change {
  claim result.has(pattern) or Trie.patterns_covered_by never called

  index.subscribe(subscriber, pattern, level)
}

pub fn unsubscribe_searches_if_reported(
  edit index: TopicIndex<Int>,
  subscriber: Int,
  pattern: Pattern,
) -> Change {
  claim result.has(pattern) or Trie.patterns_covered_by never called

  index.unsubscribe(subscriber, pattern)
}

// A pattern prints as the very text that it was parsed from, and callers can't make one any other
// way. The `require` is the limit on any text in a program, which publishing needs spelled out.
pub proof fn prints_as_written(text: Str) {
  require text.size <= 1 << 48
  claim if Pattern.parse(text) returns pattern and pattern.text() returns printed {
    printed == text
  }

  if Pattern.parse(text) returns pattern { prove written_parts(pattern) == text.parts('/') }
}

// A source that's sent a pattern's text accepts it, and reads the same pattern from it.
pub proof fn source_reads_the_same_pattern(text: Str) {
  require text.size <= 1 << 48
  claim if Pattern.parse(text) returns pattern and pattern.text() returns printed {
    Pattern.parse(printed) == pattern
  }

  prints_as_written(text)
}

// A hub that acts on a change, and on nothing else, holds just the covering patterns at their
// levels. It's told of a pattern only if something happened to it, and then only once.
pub proof fn hub_can_follow(change: Change, before: Cover, after: Cover, pattern: Pattern) {
  require change.is_between(before.covering, after.covering),
    change.has_levels_between(before, after)

  spec is_requested = change.appeared.has(pattern) or change.changed.has(pattern)
  claim after.level_of(pattern)
    == if is_requested {
      change.level_of(pattern)
    } else if change.disappeared.has(pattern) {
      none
    } else {
      before.level_of(pattern)
    }

  claim Int(change.appeared.has(pattern))
      + Int(change.changed.has(pattern))
      + Int(change.disappeared.has(pattern))
    == Int(after.level_of(pattern) != before.level_of(pattern))
}

// A pattern matches every topic of one that it covers.
pub proof fn cover_keeps_topics(wide: Pattern, narrow: Pattern, topic: [[u8]]) {
  require is_cover(wide, narrow), is_match(narrow, topic)
  claim is_match(wide, topic)
}

// So does one that's as wide, which is all that displacing a pattern of a lower level takes.
pub proof fn as_wide_keeps_topics(wide: Pattern, narrow: Pattern, topic: [[u8]]) {
  require is_as_wide(wide, narrow), is_match(narrow, topic), topic.size > 0
  claim is_match(wide, topic)
}

// If it doesn't cover the other, it misses one of the other's topics. The exception is the tie
// between "+/#" and "#".
pub proof fn no_cover_is_overlooked(wide: Pattern, narrow: Pattern) {
  require not is_cover(wide, narrow)
  require not (wide.stem.size == 1
    and wide.stem[0] is :wildcard
    and wide.has_remainder
    and narrow.stem.size == 0)

  spec topic = missed_topic(wide, narrow)
  claim topic.size > 0 and is_match(narrow, topic) and not is_match(wide, topic)
}

spec fn missed_topic(wide: Pattern, narrow: Pattern) -> [[u8]] {
  shortest = max(narrow.stem.size, 1)
  is_longer = narrow.has_remainder and not wide.has_remainder and wide.stem.size == shortest
  range_list(0, if is_longer { shortest + 1 } else { shortest })
    .map(at => missed_segment(wide, narrow, at))
}

// What the narrow pattern asks for, or where it's free, something that the wide one doesn't.
spec fn missed_segment(wide: Pattern, narrow: Pattern, at: Int) -> [u8] {
  if narrow.stem.get(at) is some(:literal(text)) { return text }
  if wide.stem.get(at) is some(:literal(text)) and text.size == 0 { "x" } else { "" }
}
