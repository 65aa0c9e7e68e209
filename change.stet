// What a hub is told after a call, so that it can keep its source up to date.

import ./cover { Cover }  // Only for claims, which say what a change is the difference between.
import ./level { Level }
import ./pattern { Pattern }

// What one call did to the covering patterns. No pattern is in two of the sets. A hub should act on
// those that appeared, then those that changed, and then those that disappeared.
pub data Change {
  appeared: Set<Pattern> = Set(),
  disappeared: Set<Pattern> = Set(),
  changed: Set<Pattern> = Set(),  // Those that stayed covering, at a new level.

  // What `level_of` reads. With 0 left out, a change without levels is just its two sets.
  nonzero_levels: Map<Pattern, Level> = Map(),
}

pub fn Change.is_empty(self) -> Bool {
  @appeared.is_empty() and @changed.is_empty() and @disappeared.is_empty()
}

// Returns the new level of a pattern that appeared or changed.
pub fn Change.level_of(self, pattern: Pattern) -> Level {
  require @appeared.has(pattern) or @changed.has(pattern)

  @nonzero_levels.get(pattern) else 0
}

// Notes that a pattern, which this change doesn't have yet, became a covering one.
internal fn Change.note_appeared(edit self, pattern: Pattern, level: Level) {
  @appeared.put(pattern)  // `add` would hash it twice, and there may be millions.
  if level > 0 { @nonzero_levels[pattern] = level }
}

// Notes that a pattern, which this change doesn't have yet, stayed covering at a new level.
internal fn Change.note_changed(edit self, pattern: Pattern, level: Level) {
  @changed.add(pattern)
  if level > 0 { @nonzero_levels[pattern] = level }
}

// Folds in the change that came next, which leaves the net change. Neither may have raised a level.
internal fn Change.include(edit self, next: Change) {
  claim every before: Set<Pattern>, between: Set<Pattern>, after: Set<Pattern> {
    if (old self).is_between(before, between) and next.is_between(between, after) {
      @is_between(before, after)
    }
  }

  claim every before: Cover, between: Cover, after: Cover {
    if (old self).is_between(before.covering, between.covering)
        and (old self).has_levels_between(before, between)
        and next.is_between(between.covering, after.covering)
        and next.has_levels_between(between, after)
        and between.has_fallen_from(before)
        and after.has_fallen_from(between) {
      @has_levels_between(before, after)
    }
  }

  @include_appeared(next.appeared)
  @include_changed(next.changed)
  @include_disappeared(next.disappeared)
  @include_levels(next.nonzero_levels)
}

// A pattern that went did so because its level fell. So if it comes back, it has changed.
fn Change.include_appeared(edit self, patterns: Set<Pattern>) {
  claim every pattern: Pattern {
    (comes, had_gone) = (patterns.has(pattern), (old @disappeared).has(pattern))
    @appeared.has(pattern) == ((old @appeared).has(pattern) or (comes and not had_gone))
      and @changed.has(pattern) == ((old @changed).has(pattern) or (comes and had_gone))
      and @disappeared.has(pattern) == (had_gone and not comes)
  }

  for pattern in patterns {
    if @disappeared.swap_remove(pattern) { @changed.add(pattern) } else { @appeared.add(pattern) }
  }
}

// A pattern that came and then changed has still only appeared. Its earlier level is forgotten.
fn Change.include_changed(edit self, patterns: Set<Pattern>) {
  claim every pattern: Pattern {
    (changes, had_come) = (patterns.has(pattern), @appeared.has(pattern))
    @changed.has(pattern) == ((old @changed).has(pattern) or (changes and not had_come))
      and @nonzero_levels.get(pattern)
        == if changes { none } else { (old @nonzero_levels).get(pattern) }
  }

  for pattern in patterns {
    if not @appeared.has(pattern) { @changed.add(pattern) }
    @nonzero_levels.swap_remove(pattern)
  }
}

// A pattern that came and went drops out, and one that changed and went has only disappeared.
fn Change.include_disappeared(edit self, patterns: Set<Pattern>) {
  claim every pattern: Pattern {
    (goes, had_come) = (patterns.has(pattern), (old @appeared).has(pattern))
    @appeared.has(pattern) == (had_come and not goes)
      and @changed.has(pattern) == ((old @changed).has(pattern) and not goes)
      and @disappeared.has(pattern) == ((old @disappeared).has(pattern) or (goes and not had_come))
      and @nonzero_levels.get(pattern)
        == if goes { none } else { (old @nonzero_levels).get(pattern) }
  }

  for pattern in patterns {
    if not @appeared.swap_remove(pattern) { @disappeared.add(pattern) }
    @changed.swap_remove(pattern)
    @nonzero_levels.swap_remove(pattern)
  }
}

// Records the new levels of the patterns that appeared or changed, once their old ones have gone.
fn Change.include_levels(edit self, levels: Map<Pattern, Level>) {
  claim every pattern: Pattern {
    @nonzero_levels.get(pattern) == (levels.get(pattern) else (old @nonzero_levels).get(pattern))
  }

  for pattern, level in levels { @nonzero_levels[pattern] = level }
}

// The claims about a change are written in terms of these definitions.

pub spec fn Change.has(self, pattern: Pattern) -> Bool {
  @appeared.has(pattern) or @changed.has(pattern) or @disappeared.has(pattern)
}

// Whether this is exactly the difference between two sets.
pub spec fn Change.is_between(self, before: Set<Pattern>, after: Set<Pattern>) -> Bool {
  every pattern: Pattern {
    @appeared.has(pattern) == (after.has(pattern) and not before.has(pattern))
      and @disappeared.has(pattern) == (before.has(pattern) and not after.has(pattern))
  }
}

// Whether this has exactly the patterns whose level as a covering one changed, and the new levels
// of those and of the ones that appeared.
internal spec fn Change.has_levels_between(self, before: Cover, after: Cover) -> Bool {
  every pattern: Pattern {
    (from, to) = (before.level_of(pattern), after.level_of(pattern))
    @changed.has(pattern) == (from is not none and to is not none and from != to)
      and @nonzero_levels.get(pattern) == if from != to and to != 0 { to } else { none }
  }
}
