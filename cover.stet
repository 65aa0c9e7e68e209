// Keeps track of which patterns in a collection no other single one covers.

part proofs/cover

import ./pattern { Pattern, Segment, cover_is_an_order, covers_up_to, is_cover, is_match }
import ./trie { Trie }

// What one call did to the covering patterns.
pub data Change { appeared: Set<Pattern> = Set(), disappeared: Set<Pattern> = Set() }

pub fn Change.is_empty(self) -> Bool { @appeared.is_empty() and @disappeared.is_empty() }

// Whether this is exactly the difference between two sets.
pub spec fn Change.is_between(self, before: Set<Pattern>, after: Set<Pattern>) -> Bool {
  every pattern: Pattern {
    @appeared.has(pattern) == (after.has(pattern) and not before.has(pattern))
      and @disappeared.has(pattern) == (before.has(pattern) and not after.has(pattern))
  }
}

// Folds in the change that came next. A pattern that came and went, or went and came, drops out.
internal fn Change.include(edit self, next: Change) {
  claim every before: Set<Pattern>, between: Set<Pattern>, after: Set<Pattern> {
    if (old self).is_between(before, between) and next.is_between(between, after) {
      @is_between(before, after)
    }
  }

  for pattern in next.appeared {
    invariant every other: Pattern {
      is_done = next.appeared.has(other) and not _rest.has(other)
      @disappeared.has(other) == ((old @disappeared).has(other) and not is_done)
        and @appeared.has(other)
          == ((old @appeared).has(other) or (is_done and not (old @disappeared).has(other)))
    }

    if not @disappeared.swap_remove(pattern) { @appeared.add(pattern) }
  }

  spec midway = self
  for pattern in next.disappeared {
    invariant every other: Pattern {
      is_done = next.disappeared.has(other) and not _rest.has(other)
      @appeared.has(other) == (midway.appeared.has(other) and not is_done)
        and @disappeared.has(other)
          == (midway.disappeared.has(other) or (is_done and not midway.appeared.has(other)))
    }

    if not @appeared.swap_remove(pattern) { @disappeared.add(pattern) }
  }
}

pub type Cover { pub readonly filed: Trie, pub readonly covering: Set<Pattern> }
  claim every pattern: Pattern { @covering.has(pattern) == is_uncovered(@filed, pattern) }

spec fn is_uncovered(filed: Trie, pattern: Pattern) -> Bool {
  opaque

  filed.has(pattern) and every wide: Pattern {
    if filed.has(wide) and is_cover(wide, pattern) { wide == pattern }
  }
}

pub fn Cover.new() -> Cover {
  claim every pattern: Pattern { not result.filed.has(pattern) }

  Cover { filed: Trie.new(), covering: Set() }
}

// Files a pattern. Unless it's covered, it takes the place of the covering patterns that it covers.
pub fn Cover.add(edit self, pattern: Pattern) -> Change {
  claim every other: Pattern {
    @filed.has(other) == (other == pattern or (old @filed).has(other))
  }

  claim result.is_between(old @covering, @covering)

  // That search can visit the whole trie, so it's only for a pattern that starts covering.
  claim result.appeared.has(pattern) or Trie.patterns_covered_by never called

  var change = Change {}
  if not has_cover(@filed, pattern) {
    change.appeared.add(pattern)
    change.disappeared =
      Set.of(@filed.patterns_covered_by(pattern).filter(narrow => @covering.has(narrow)))
  }

  @filed.add(pattern)
  proof after_adding(old @filed, @filed, pattern)
  apply(edit @covering, change)
  change
}

// Removes a pattern. If it was a covering one, those that only it covered take its place.
pub fn Cover.remove(edit self, pattern: Pattern) -> Change {
  claim every other: Pattern {
    @filed.has(other) == (other != pattern and (old @filed).has(other))
  }

  claim result.is_between(old @covering, @covering)
  claim result.disappeared.has(pattern) or Trie.patterns_covered_by never called

  @filed.remove(pattern)
  proof after_removing(old @filed, @filed, pattern)

  var change = Change {}
  if @covering.has(pattern) {
    change.disappeared.add(pattern)
    change.appeared = Set.of(
      @filed.patterns_covered_by(pattern).filter(narrow => has_no_other_cover(@filed, narrow))
    )
  }

  apply(edit @covering, change)
  change
}

fn has_cover(filed: Trie, pattern: Pattern) -> Bool {
  claim result == is_covered(filed, pattern)

  not filed.patterns_covering(pattern).is_empty()
}

fn has_no_other_cover(filed: Trie, pattern: Pattern) -> Bool {
  claim if filed.has(pattern) { result == is_uncovered(filed, pattern) }

  filed.patterns_covering(pattern).all(wide => wide == pattern)
}

fn apply(edit covering: Set<Pattern>, change: Change) {
  claim every pattern: Pattern {
    covering.has(pattern)
      == (change.appeared.has(pattern)
        or ((old covering).has(pattern) and not change.disappeared.has(pattern)))
  }

  // `remove_all` would visit every covering pattern, on every change.
  for pattern in change.disappeared { covering.swap_remove(pattern) }
  covering.add_all(change.appeared)
}
