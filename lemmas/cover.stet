// How one pattern's level changes which are uncovered, and why those few are enough.

part of cover

// Displacing is an order on patterns at their levels, and a wider gap in levels never undoes it.
proof fn displacing_is_an_order() {
  claim every a: Pattern, i: Level, j: Level { not is_displaced(a, i, a, j) }
  claim every a: Pattern, b: Pattern, i: Level, j: Level {
    if is_displaced(a, i, b, j) { is_as_wide(b, a) and i <= j and not is_displaced(b, j, a, i) }
  }

  claim every a: Pattern, b: Pattern, i: Level, j: Level, k: Level {
    if is_displaced(a, i, b, j) {
      (k < j or is_displaced(a, i, b, k)) and (k > i or is_displaced(a, k, b, j))
    }
  }

  claim every a: Pattern, b: Pattern, c: Pattern, i: Level, j: Level, k: Level {
    if is_displaced(a, i, b, j) and is_displaced(b, j, c, k) and a != c { is_displaced(a, i, c, k) }
  }

  // It inherits this from covering, with the levels settling the tie between "#" and "+/#".
  cover_is_an_order()
}

proof fn after_raising(before: Filed, after: Filed, raised: Pattern, to: Level) {
  require to > rank(before.get(raised))
  require every other: Pattern {
    after.get(other) == if other == raised { to } else { before.get(other) }
  }

  claim not (before.is_displacing(raised, to) and is_uncovered(before, raised))
  claim every other: Pattern {
    is_uncovered(after, other)
      == if before.is_displacing(raised, to) {
        is_uncovered(before, other)
      } else {
        other == raised
          or (is_uncovered(before, other)
            and before.get(other) is some(level)
            and not is_displaced(other, level, raised, to))
      }
  }

  displacing_is_an_order()
}

proof fn after_lowering(before: Filed, after: Filed, lowered: Pattern, from: Level) {
  require before.get(lowered) == from and from > rank(after.get(lowered))
  require every other: Pattern { other == lowered or after.get(other) == before.get(other) }

  claim is_uncovered(before, lowered) or not is_uncovered(after, lowered)
  claim every other: Pattern {
    if is_uncovered(before, lowered)
        and before.get(other) is some(level)
        and is_displaced(other, level, lowered, from) {
      not is_uncovered(before, other)
    } else {
      other == lowered or is_uncovered(after, other) == is_uncovered(before, other)
    }
  }

  displacing_is_an_order()
}

// Whether a covering pattern matches all of this one's topics, at this level or above.
spec fn Cover.serves(self, pattern: Pattern, level: Level) -> Bool {
  any wide in @covering {
    is_as_wide(wide, pattern) and rank(@filed.get(wide)) >= level
  }
}

// Every filed pattern is a covering one, or is displaced by one. This finds it, by going to a
// higher or a wider pattern for as long as there is one.
proof fn covering_pattern_exists(cover: Cover, pattern: Pattern, level: Level) {
  require cover.filed.get(pattern) == level
  decreases (2 - level, narrowness(pattern))
  claim cover.serves(pattern, level)

  prove every wider: Pattern, higher: Level {
    if cover.filed.get(wider) == higher and is_displaced(pattern, level, wider, higher) {
      cover.serves(pattern, level)
    }
  } by {
    if higher == level { wider_is_less_narrow(wider, pattern) }
    covering_pattern_exists(cover, wider, higher)
  }
}

spec fn narrowness(pattern: Pattern) -> Int {
  weight(pattern.stem.value, pattern.stem.size) + if pattern.has_remainder { 0 } else { 1 }
}

spec fn weight(stem: [Segment], count: Int) -> Int {
  claim result >= 0

  if not 0 < count <= stem.size { return 0 }
  weight(stem, count - 1) + if stem[count - 1] is :wildcard { 1 } else { 2 }
}

proof fn wider_is_less_narrow(wide: Pattern, narrow: Pattern) {
  require is_cover(wide, narrow), wide != narrow
  claim narrowness(wide) < narrowness(narrow)

  wider_weighs_less(wide.stem.value, narrow.stem.value, wide.stem.size, narrow.stem.size)
}

proof fn wider_weighs_less(wide: [Segment], narrow: [Segment], count: Int, narrow_count: Int) {
  require 0 <= count <= narrow_count <= narrow.size, covers_up_to(wide, narrow, count)
  decreases narrow_count
  claim weight(wide, count) < weight(narrow, narrow_count)
    or (weight(wide, count) == weight(narrow, narrow_count)
      and wide[..count] == narrow[..narrow_count])

  if narrow_count > 0 {
    wider_weighs_less(wide, narrow, min(count, narrow_count - 1), narrow_count - 1)
  }
}

// A hub that forwards only the covering patterns gets each topic at the highest level that's
// wanted. It misses none, and gets none that nobody wants.
pub proof fn covering_matches_the_same_topics(cover: Cover, topic: [[u8]], level: Level) {
  require topic.size > 0
  claim (any wide in cover.covering {
    is_match(wide, topic) and rank(cover.filed.get(wide)) >= level
  })
    == any pattern: Pattern {
      is_match(pattern, topic) and rank(cover.filed.get(pattern)) >= level
    }

  prove every pattern: Pattern, wanted: Level {
    if cover.filed.get(pattern) == wanted and is_match(pattern, topic) {
      any wide in cover.covering {
        is_match(wide, topic) and rank(cover.filed.get(wide)) >= wanted
      }
    }
  } by {
    covering_pattern_exists(cover, pattern, wanted)
  }
}
