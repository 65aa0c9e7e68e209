// The filed patterns, each with its level.

import ./displacing { is_as_wide, is_displaced, narrowest_twin, outranks, widest_twin }
import ./level { Level }
import ./pattern { Pattern }
import ./trie { Trie }

// Levels of 0 are left out, so a program that gives no level pays nothing for them.
pub type Filed { pub readonly trie: Trie, nonzero_levels: Map<Pattern, Level> }

pub fn Filed.new() -> Filed {
  claim every pattern: Pattern { result.get(pattern) is none }

  Filed { trie: Trie.new(), nonzero_levels: Map() }
}

// Returns a pattern's level, or none if it isn't filed.
pub spec fn Filed.get(self, pattern: Pattern) -> Level? {
  opaque

  if @trie.has(pattern) { @nonzero_levels.get(pattern) else 0 } else { none }
}

// Returns the level of a pattern that's filed.
pub fn Filed.level_of(self, pattern: Pattern) -> Level {
  claim if @get(pattern) is some(level) { result == level }

  @nonzero_levels.get(pattern) else 0
}

// Files a pattern, changes its level or removes it. A level of none means that it isn't filed.
internal fn Filed.put(edit self, pattern: Pattern, from: Level?, to: Level?) {
  proved require @get(pattern) == from
  claim every other: Pattern {
    @get(other) == if other == pattern { to } else { (old self).get(other) }
  }

  if to is none { @trie.remove(pattern) } else if from is none { @trie.add(pattern) }

  if to is some(level) and level > 0 {
    @nonzero_levels[pattern] = level
  } else {
    @nonzero_levels.swap_remove(pattern)
  }
}

// Whether a filed pattern would displace this one at this level.
pub fn Filed.displaces(self, pattern: Pattern, level: Level) -> Bool {
  claim result == @is_displacing(pattern, level)

  @trie.patterns_covering(narrowest_twin(pattern))
    .any(wide => outranks(wide, @level_of(wide), pattern, level))
}

pub spec fn Filed.is_displacing(self, pattern: Pattern, level: Level) -> Bool {
  opaque

  any wide: Pattern {
    @get(wide) is some(wide_level) and is_displaced(pattern, level, wide, wide_level)
  }
}

// Returns the filed patterns that match no topic but this one's, whatever their levels.
pub fn Filed.within(self, wide: Pattern) -> List<Pattern> {
  claim every narrow: Pattern {
    result.has(narrow) == (@get(narrow) is not none and is_as_wide(wide, narrow))
  }

  @trie.patterns_covered_by(widest_twin(wide))
}
