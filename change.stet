// What a hub is told after a call, so that it can keep its source up to date.

import ./cover { Cover }  // Only for claims, which say what a change is the difference between.
import ./filed { Filed }
import ./level { Level }
import ./pattern { Pattern }

// What one call did to the covering patterns. No pattern is in two of the sets. A hub should act on
// those that appeared, then those that changed, and then those that disappeared.
pub data Change {
  appeared: Set<Pattern> = Set(),
  disappeared: Set<Pattern> = Set(),
  changed: Set<Pattern> = Set(),  // Those that stayed covering, at a new level.

  // What `level_of` reads. With 0 left out, a change without levels is just its two sets.
  nonzero_levels: Map<Pattern, Level> = Map(),
}

pub fn Change.is_empty(self) -> Bool {
  @appeared.is_empty() and @changed.is_empty() and @disappeared.is_empty()
}

// Returns the new level of a pattern that appeared or changed.
pub fn Change.level_of(self, pattern: Pattern) -> Level {
  require @appeared.has(pattern) or @changed.has(pattern)

  @nonzero_levels.get(pattern) else 0
}

internal fn Change.note_level(edit self, pattern: Pattern, level: Level) {
  if level > 0 { @nonzero_levels[pattern] = level }
}

internal fn Change.note_levels(edit self, patterns: [Pattern], filed: Filed) {
  claim identical(self, Change { ..old self, nonzero_levels: @nonzero_levels })
  claim every pattern: Pattern {
    @nonzero_levels.get(pattern)
      == if patterns.has(pattern) and filed.level_of(pattern) > 0 {
        filed.level_of(pattern)
      } else {
        (old @nonzero_levels).get(pattern)
      }
  }

  for pattern in patterns { @note_level(pattern, filed.level_of(pattern)) }
}

pub spec fn Change.has(self, pattern: Pattern) -> Bool {
  @appeared.has(pattern) or @changed.has(pattern) or @disappeared.has(pattern)
}

// Whether this is exactly the difference between two sets.
pub spec fn Change.is_between(self, before: Set<Pattern>, after: Set<Pattern>) -> Bool {
  every pattern: Pattern {
    @appeared.has(pattern) == (after.has(pattern) and not before.has(pattern))
      and @disappeared.has(pattern) == (before.has(pattern) and not after.has(pattern))
  }
}

// Whether this has exactly the patterns whose level as a covering one changed, and the new levels
// of those and of the ones that appeared.
internal spec fn Change.has_levels_between(self, before: Cover, after: Cover) -> Bool {
  every pattern: Pattern {
    (from, to) = (before.level_of(pattern), after.level_of(pattern))
    @changed.has(pattern) == (from is not none and to is not none and from != to)
      and @nonzero_levels.get(pattern) == if from != to and to != 0 { to } else { none }
  }
}

// Folds in the change that came next, where neither raised a level. A pattern that came and went
// drops out. One that went did so because its level fell, so if it comes back, it has changed.
internal fn Change.include(edit self, next: Change) {
  claim every before: Set<Pattern>, between: Set<Pattern>, after: Set<Pattern> {
    if (old self).is_between(before, between) and next.is_between(between, after) {
      @is_between(before, after)
    }
  }

  claim every before: Cover, between: Cover, after: Cover {
    if (old self).is_between(before.covering, between.covering)
        and (old self).has_levels_between(before, between)
        and next.is_between(between.covering, after.covering)
        and next.has_levels_between(between, after)
        and between.has_fallen_from(before)
        and after.has_fallen_from(between) {
      @has_levels_between(before, after)
    }
  }

  for pattern in next.appeared {
    invariant every other: Pattern {
      is_done = next.appeared.has(other) and not _rest.has(other)
      @disappeared.has(other) == ((old @disappeared).has(other) and not is_done)
        and @appeared.has(other)
          == ((old @appeared).has(other) or (is_done and not (old @disappeared).has(other)))
        and @changed.has(other)
          == ((old @changed).has(other) or (is_done and (old @disappeared).has(other)))
    }

    if @disappeared.swap_remove(pattern) { @changed.add(pattern) } else { @appeared.add(pattern) }
  }

  spec midway = self
  for pattern in next.disappeared {
    invariant every other: Pattern {
      is_done = next.disappeared.has(other) and not _rest.has(other)
      @appeared.has(other) == (midway.appeared.has(other) and not is_done)
        and @disappeared.has(other)
          == (midway.disappeared.has(other) or (is_done and not midway.appeared.has(other)))
    }

    if not @appeared.swap_remove(pattern) { @disappeared.add(pattern) }
  }

  include_levels(edit @changed, edit @nonzero_levels, @appeared, next)
}

fn include_levels(
  edit changed: Set<Pattern>,
  edit levels: Map<Pattern, Level>,
  appeared: Set<Pattern>,
  next: Change,
) {
  claim every pattern: Pattern {
    changed.has(pattern)
      == (not next.disappeared.has(pattern)
        and ((old changed).has(pattern)
          or (next.changed.has(pattern) and not appeared.has(pattern))))
  }

  claim every pattern: Pattern {
    is_replaced = next.changed.has(pattern) or next.disappeared.has(pattern)
    kept = if is_replaced { none } else { (old levels).get(pattern) }
    levels.get(pattern) == (next.nonzero_levels.get(pattern) else kept)
  }

  for pattern in next.changed {
    if not appeared.has(pattern) { changed.add(pattern) }
    levels.swap_remove(pattern)
  }

  for pattern in next.disappeared {
    changed.swap_remove(pattern)
    levels.swap_remove(pattern)
  }

  for pattern, level in next.nonzero_levels { levels[pattern] = level }
}
