// How one pattern's coming or going changes which are uncovered, and why those few are enough.

part of cover

// Whether a filed pattern, which may be this very one, covers it.
spec fn is_covered(filed: Trie, pattern: Pattern) -> Bool {
  opaque

  any wide: Pattern { filed.has(wide) and is_cover(wide, pattern) }
}

proof fn after_adding(before: Trie, after: Trie, added: Pattern) {
  require every other: Pattern { after.has(other) == (other == added or before.has(other)) }

  claim is_covered(before, added) or not is_uncovered(before, added)
  claim every other: Pattern {
    is_uncovered(after, other)
      == if is_covered(before, added) {
        is_uncovered(before, other)
      } else {
        other == added or (is_uncovered(before, other) and not is_cover(added, other))
      }
  }

  cover_is_an_order()
}

proof fn after_removing(before: Trie, after: Trie, removed: Pattern) {
  require every other: Pattern { after.has(other) == (other != removed and before.has(other)) }

  claim not is_uncovered(after, removed)
  claim every other: Pattern {
    if is_uncovered(before, removed) and is_cover(removed, other) {
      other == removed or not is_uncovered(before, other)
    } else {
      is_uncovered(after, other) == is_uncovered(before, other)
    }
  }

  cover_is_an_order()
}

// Every filed pattern is a covering one, or is covered by one. This finds it, by going to a wider
// pattern for as long as there is one.
proof fn covering_pattern_exists(cover: Cover, pattern: Pattern) {
  require cover.filed.has(pattern)
  decreases narrowness(pattern)
  claim any wide in cover.covering { is_cover(wide, pattern) }

  prove every wider: Pattern {
    if cover.filed.has(wider) and is_cover(wider, pattern) and wider != pattern {
      any wide in cover.covering { is_cover(wide, pattern) }
    }
  } by {
    wider_is_less_narrow(wider, pattern)
    covering_pattern_exists(cover, wider)
  }
}

spec fn narrowness(pattern: Pattern) -> Int {
  weight(pattern.stem.value, pattern.stem.size) + if pattern.has_remainder { 0 } else { 1 }
}

spec fn weight(stem: [Segment], count: Int) -> Int {
  claim result >= 0

  if not 0 < count <= stem.size { return 0 }
  weight(stem, count - 1) + if stem[count - 1] is :wildcard { 1 } else { 2 }
}

proof fn wider_is_less_narrow(wide: Pattern, narrow: Pattern) {
  require is_cover(wide, narrow), wide != narrow
  claim narrowness(wide) < narrowness(narrow)

  wider_weighs_less(wide.stem.value, narrow.stem.value, wide.stem.size, narrow.stem.size)
}

proof fn wider_weighs_less(wide: [Segment], narrow: [Segment], count: Int, narrow_count: Int) {
  require 0 <= count <= narrow_count <= narrow.size, covers_up_to(wide, narrow, count)
  decreases narrow_count
  claim weight(wide, count) < weight(narrow, narrow_count)
    or (weight(wide, count) == weight(narrow, narrow_count)
      and wide[..count] == narrow[..narrow_count])

  if narrow_count > 0 {
    wider_weighs_less(wide, narrow, min(count, narrow_count - 1), narrow_count - 1)
  }
}

// A hub that forwards only the covering patterns misses no topic, and gets none that nobody wants.
pub proof fn covering_matches_the_same_topics(cover: Cover, topic: [[u8]]) {
  claim (any wide in cover.covering { is_match(wide, topic) })
    == any pattern: Pattern { cover.filed.has(pattern) and is_match(pattern, topic) }

  prove every pattern: Pattern {
    if cover.filed.has(pattern) and is_match(pattern, topic) {
      any wide in cover.covering { is_match(wide, topic) }
    }
  } by {
    covering_pattern_exists(cover, pattern)
  }
}
