// Keeps track of which patterns in a collection no other single one covers at as high a level.

// These aren't in proofs/, since a hub that trusts the package isn't given what's there.
part lemmas/cover

import ./filed { Filed, is_displaced, outranks }
import ./level { Level }
import ./pattern {
  Pattern, Segment, cover_is_an_order, covers_up_to, is_as_wide, is_cover, is_match,
}
import ./trie { Trie }

// What one call did to the covering patterns. No pattern is in two of the sets. A hub should act on
// those that appeared, then those that changed, and then those that disappeared.
pub data Change {
  appeared: Set<Pattern> = Set(),
  disappeared: Set<Pattern> = Set(),
  changed: Set<Pattern> = Set(),  // Those that stayed covering, at a new level.

  // What `level_of` reads. With 0 left out, a change without levels is just its two sets.
  nonzero_levels: Map<Pattern, Level> = Map(),
}

pub fn Change.is_empty(self) -> Bool {
  @appeared.is_empty() and @changed.is_empty() and @disappeared.is_empty()
}

// Returns the new level of a pattern that appeared or changed.
pub fn Change.level_of(self, pattern: Pattern) -> Level {
  require @appeared.has(pattern) or @changed.has(pattern)

  @nonzero_levels.get(pattern) else 0
}

fn Change.note_level(edit self, pattern: Pattern, level: Level) {
  if level > 0 { @nonzero_levels[pattern] = level }
}

fn Change.note_levels(edit self, patterns: [Pattern], filed: Filed) {
  claim identical(self, Change { ..old self, nonzero_levels: @nonzero_levels })
  claim every pattern: Pattern {
    @nonzero_levels.get(pattern)
      == if patterns.has(pattern) and filed.level_of(pattern) > 0 {
        filed.level_of(pattern)
      } else {
        (old @nonzero_levels).get(pattern)
      }
  }

  for pattern in patterns { @note_level(pattern, filed.level_of(pattern)) }
}

pub spec fn Change.has(self, pattern: Pattern) -> Bool {
  @appeared.has(pattern) or @changed.has(pattern) or @disappeared.has(pattern)
}

// Whether this is exactly the difference between two sets.
pub spec fn Change.is_between(self, before: Set<Pattern>, after: Set<Pattern>) -> Bool {
  every pattern: Pattern {
    @appeared.has(pattern) == (after.has(pattern) and not before.has(pattern))
      and @disappeared.has(pattern) == (before.has(pattern) and not after.has(pattern))
  }
}

// Whether this has exactly the patterns whose level as a covering one changed, and the new levels
// of those and of the ones that appeared.
internal spec fn Change.has_levels_between(self, before: Cover, after: Cover) -> Bool {
  every pattern: Pattern {
    (from, to) = (before.level_of(pattern), after.level_of(pattern))
    @changed.has(pattern) == (from is not none and to is not none and from != to)
      and @nonzero_levels.get(pattern) == if from != to and to != 0 { to } else { none }
  }
}

// Folds in the change that came next, where neither raised a level. A pattern that came and went
// drops out. One that went did so because its level fell, so if it comes back, it has changed.
internal fn Change.include(edit self, next: Change) {
  claim every before: Set<Pattern>, between: Set<Pattern>, after: Set<Pattern> {
    if (old self).is_between(before, between) and next.is_between(between, after) {
      @is_between(before, after)
    }
  }

  claim every before: Cover, between: Cover, after: Cover {
    if (old self).is_between(before.covering, between.covering)
        and (old self).has_levels_between(before, between)
        and next.is_between(between.covering, after.covering)
        and next.has_levels_between(between, after)
        and between.has_fallen_from(before)
        and after.has_fallen_from(between) {
      @has_levels_between(before, after)
    }
  }

  for pattern in next.appeared {
    invariant every other: Pattern {
      is_done = next.appeared.has(other) and not _rest.has(other)
      @disappeared.has(other) == ((old @disappeared).has(other) and not is_done)
        and @appeared.has(other)
          == ((old @appeared).has(other) or (is_done and not (old @disappeared).has(other)))
        and @changed.has(other)
          == ((old @changed).has(other) or (is_done and (old @disappeared).has(other)))
    }

    if @disappeared.swap_remove(pattern) { @changed.add(pattern) } else { @appeared.add(pattern) }
  }

  spec midway = self
  for pattern in next.disappeared {
    invariant every other: Pattern {
      is_done = next.disappeared.has(other) and not _rest.has(other)
      @appeared.has(other) == (midway.appeared.has(other) and not is_done)
        and @disappeared.has(other)
          == (midway.disappeared.has(other) or (is_done and not midway.appeared.has(other)))
    }

    if not @appeared.swap_remove(pattern) { @disappeared.add(pattern) }
  }

  include_levels(edit @changed, edit @nonzero_levels, @appeared, next)
}

fn include_levels(
  edit changed: Set<Pattern>,
  edit levels: Map<Pattern, Level>,
  appeared: Set<Pattern>,
  next: Change,
) {
  claim every pattern: Pattern {
    changed.has(pattern)
      == (not next.disappeared.has(pattern)
        and ((old changed).has(pattern)
          or (next.changed.has(pattern) and not appeared.has(pattern))))
  }

  claim every pattern: Pattern {
    is_replaced = next.changed.has(pattern) or next.disappeared.has(pattern)
    kept = if is_replaced { none } else { (old levels).get(pattern) }
    levels.get(pattern) == (next.nonzero_levels.get(pattern) else kept)
  }

  for pattern in next.changed {
    if not appeared.has(pattern) { changed.add(pattern) }
    levels.swap_remove(pattern)
  }

  for pattern in next.disappeared {
    changed.swap_remove(pattern)
    levels.swap_remove(pattern)
  }

  for pattern, level in next.nonzero_levels { levels[pattern] = level }
}

pub type Cover { pub readonly filed: Filed, pub readonly covering: Set<Pattern> }
  claim every pattern: Pattern { @covering.has(pattern) == is_uncovered(@filed, pattern) }

spec fn is_uncovered(filed: Filed, pattern: Pattern) -> Bool {
  opaque

  filed.get(pattern) is some(level) and not filed.is_displacing(pattern, level)
}

// Returns a covering pattern's level, or none for any other pattern.
pub spec fn Cover.level_of(self, pattern: Pattern) -> Level? {
  if @covering.has(pattern) { @filed.get(pattern) } else { none }
}

// Whether no level has risen, and a pattern has only stopped covering if its own level fell.
internal spec fn Cover.has_fallen_from(self, before: Cover) -> Bool {
  every pattern: Pattern {
    (from, to) = (before.filed.get(pattern) else -1, @filed.get(pattern) else -1)
    to < from or (to == from and (@covering.has(pattern) or not before.covering.has(pattern)))
  }
}

pub fn Cover.new() -> Cover {
  claim every pattern: Pattern { result.filed.get(pattern) is none }

  Cover { filed: Filed.new(), covering: Set() }
}

// Moves a pattern from one level to another, where none means that it isn't filed.
internal fn Cover.put(edit self, pattern: Pattern, from: Level?, to: Level?) -> Change {
  proved require @filed.get(pattern) == from
  claim every other: Pattern {
    @filed.get(other) == if other == pattern { to } else { (old @filed).get(other) }
  }

  claim result.is_between(old @covering, @covering) and result.has_levels_between(old self, self)
  claim (to else -1) > (from else -1) or @has_fallen_from(old self)

  // That search can visit the whole trie, so it's only for a pattern that the change reports.
  claim result.has(pattern) or Trie.patterns_covered_by never called

  if to is some(level) and level > (from else -1) { return @raise(pattern, from, level) }
  if from is some(level) and level > (to else -1) { return @lower(pattern, level, to) }
  Change {}
}

// Files a pattern or raises its level. Unless it's covered, it takes the place of the covering
// patterns that it now displaces.
fn Cover.raise(edit self, pattern: Pattern, from: Level?, to: Level) -> Change {
  proved require @filed.get(pattern) == from and to > (from else -1)
  claim every other: Pattern {
    @filed.get(other) == if other == pattern { to } else { (old @filed).get(other) }
  }

  claim result.is_between(old @covering, @covering) and result.has_levels_between(old self, self)
  claim result.has(pattern) or Trie.patterns_covered_by never called

  var change = Change {}
  if not @filed.displaces(pattern, to) {
    if from is not none and @covering.has(pattern) {
      change.changed.add(pattern)
    } else {
      change.appeared.add(pattern)
    }

    change.note_level(pattern, to)
    change.disappeared = Set.of(
      @filed.within(pattern).filter(
        narrow => @covering.has(narrow) and outranks(pattern, to, narrow, @filed.level_of(narrow))
      )
    )
  }

  @filed.put(pattern, from, to)
  proof after_raising(old @filed, @filed, pattern, to)
  apply(edit @covering, change)
  change
}

// Removes a pattern or lowers its level. If it was a covering one, those that only it displaced
// take its place, or join it.
fn Cover.lower(edit self, pattern: Pattern, from: Level, to: Level?) -> Change {
  proved require @filed.get(pattern) == from and from > (to else -1)
  claim every other: Pattern {
    @filed.get(other) == if other == pattern { to } else { (old @filed).get(other) }
  }

  claim result.is_between(old @covering, @covering) and result.has_levels_between(old self, self)
  claim @has_fallen_from(old self)
  claim result.has(pattern) or Trie.patterns_covered_by never called

  @filed.put(pattern, from, to)
  proof after_lowering(old @filed, @filed, pattern, from)

  var change = Change {}
  if @covering.has(pattern) {
    if to is some(level) and not @filed.displaces(pattern, level) {
      change.changed.add(pattern)
      change.note_level(pattern, level)
    } else {
      change.disappeared.add(pattern)
    }

    released = released_by(@filed, pattern, from)
    change.appeared = Set.of(released)
    change.note_levels(released, @filed)
  }

  apply(edit @covering, change)
  change
}

// Returns the patterns that a wide one displaced at its earlier level, and that nothing does now.
fn released_by(filed: Filed, wide: Pattern, from: Level) -> List<Pattern> {
  claim every narrow: Pattern {
    result.has(narrow)
      == (filed.get(narrow) is some(level)
        and is_displaced(narrow, level, wide, from)
        and is_uncovered(filed, narrow))
  }

  filed.within(wide).filter(narrow => {
    level = filed.level_of(narrow)
    outranks(wide, from, narrow, level) and not filed.displaces(narrow, level)
  })
}

fn apply(edit covering: Set<Pattern>, change: Change) {
  claim every pattern: Pattern {
    covering.has(pattern)
      == (change.appeared.has(pattern)
        or ((old covering).has(pattern) and not change.disappeared.has(pattern)))
  }

  // `remove_all` would visit every covering pattern, on every change.
  for pattern in change.disappeared { covering.swap_remove(pattern) }
  covering.add_all(change.appeared)
}
