// Keeps track of which patterns in a collection no other single one covers at as high a level.

// These aren't in proofs/, since a hub that trusts the package isn't given what's there.
part lemmas/cover

import ./change { Change }
import ./displacing { is_as_wide, is_displaced, outranks }
import ./filed { Filed }
import ./level { Level, rank }
import ./pattern { Pattern, Segment, cover_is_an_order, covers_up_to, is_cover, is_match }
import ./trie { Trie }

pub type Cover { pub readonly filed: Filed, pub readonly covering: Set<Pattern> }
  claim every pattern: Pattern { @covering.has(pattern) == is_uncovered(@filed, pattern) }

spec fn is_uncovered(filed: Filed, pattern: Pattern) -> Bool {
  opaque

  filed.get(pattern) is some(level) and not filed.is_displacing(pattern, level)
}

// Returns a covering pattern's level, or none for any other pattern.
pub spec fn Cover.level_of(self, pattern: Pattern) -> Level? {
  if @covering.has(pattern) { @filed.get(pattern) } else { none }
}

// Whether no level has risen, and a pattern has only stopped covering if its own level fell.
internal spec fn Cover.has_fallen_from(self, before: Cover) -> Bool {
  every pattern: Pattern {
    (from, to) = (rank(before.filed.get(pattern)), rank(@filed.get(pattern)))
    to < from or (to == from and (@covering.has(pattern) or not before.covering.has(pattern)))
  }
}

pub fn Cover.new() -> Cover {
  claim every pattern: Pattern { result.filed.get(pattern) is none }

  Cover { filed: Filed.new(), covering: Set() }
}

// Files a pattern, changes its level or removes it. A level of none means that it isn't filed.
internal fn Cover.put(edit self, pattern: Pattern, from: Level?, to: Level?) -> Change {
  proved require @filed.get(pattern) == from
  claim every other: Pattern {
    @filed.get(other) == if other == pattern { to } else { (old @filed).get(other) }
  }

  claim result.is_between(old @covering, @covering) and result.has_levels_between(old self, self)
  claim rank(to) > rank(from) or @has_fallen_from(old self)

  // That search can visit the whole trie, so it's only for a pattern that the change reports.
  claim result.has(pattern) or Trie.patterns_covered_by never called

  match (from, to) {
    (none, some(level)) => @raise(pattern, from, level)
    (some(earlier), some(level)) if level > earlier => @raise(pattern, from, level)
    (some(earlier), _) if to != earlier => @lower(pattern, earlier, to)
    else => Change {}
  }
}

// Files a pattern or raises its level. Unless it's covered, it takes the place of the covering
// patterns that it now displaces.
fn Cover.raise(edit self, pattern: Pattern, from: Level?, to: Level) -> Change {
  proved require @filed.get(pattern) == from and to > rank(from)
  claim every other: Pattern {
    @filed.get(other) == if other == pattern { to } else { (old @filed).get(other) }
  }

  claim result.is_between(old @covering, @covering) and result.has_levels_between(old self, self)
  claim result.has(pattern) or Trie.patterns_covered_by never called

  var change = Change {}
  if not @filed.displaces(pattern, to) {
    if from is not none and @covering.has(pattern) {
      change.note_changed(pattern, to)
    } else {
      change.note_appeared(pattern, to)
    }

    change.disappeared = Set.of(
      @filed.within(pattern).filter(
        narrow => @covering.has(narrow) and outranks(pattern, to, narrow, @filed.level_of(narrow))
      )
    )
  }

  @filed.put(pattern, from, to)
  proof after_raising(old @filed, @filed, pattern, to)
  apply(edit @covering, change)
  change
}

// Removes a pattern or lowers its level. If it was a covering one, those that only it displaced
// take its place, or join it.
fn Cover.lower(edit self, pattern: Pattern, from: Level, to: Level?) -> Change {
  proved require @filed.get(pattern) == from and from > rank(to)
  claim every other: Pattern {
    @filed.get(other) == if other == pattern { to } else { (old @filed).get(other) }
  }

  claim result.is_between(old @covering, @covering) and result.has_levels_between(old self, self)
  claim @has_fallen_from(old self)
  claim result.has(pattern) or Trie.patterns_covered_by never called

  @filed.put(pattern, from, to)
  proof after_lowering(old @filed, @filed, pattern, from)

  var change = Change {}
  if @covering.has(pattern) {
    if to is some(level) and not @filed.displaces(pattern, level) {
      change.note_changed(pattern, level)
    } else {
      change.disappeared.add(pattern)
    }

    note_all_appeared(edit change, released_by(@filed, pattern, from), @filed)
  }

  apply(edit @covering, change)
  change
}

// Returns the patterns that a wide one displaced at its earlier level, and that nothing does now.
fn released_by(filed: Filed, wide: Pattern, from: Level) -> List<Pattern> {
  claim every narrow: Pattern {
    result.has(narrow)
      == (filed.get(narrow) is some(level)
        and is_displaced(narrow, level, wide, from)
        and is_uncovered(filed, narrow))
  }

  filed.within(wide).filter(narrow => {
    level = filed.level_of(narrow)
    outranks(wide, from, narrow, level) and not filed.displaces(narrow, level)
  })
}

// Notes that these patterns appeared, each at the level that it's filed at.
fn note_all_appeared(edit change: Change, patterns: [Pattern], filed: Filed) {
  claim identical(change.changed, old change.changed)
  claim identical(change.disappeared, old change.disappeared)
  claim every pattern: Pattern {
    change.appeared.has(pattern) == (patterns.has(pattern) or (old change.appeared).has(pattern))
  }

  claim every pattern: Pattern {
    change.nonzero_levels.get(pattern)
      == if patterns.has(pattern) and filed.level_of(pattern) > 0 {
        filed.level_of(pattern)
      } else {
        (old change.nonzero_levels).get(pattern)
      }
  }

  change.appeared.reserve(patterns.size)
  for pattern in patterns { change.note_appeared(pattern, filed.level_of(pattern)) }
}

fn apply(edit covering: Set<Pattern>, change: Change) {
  claim every pattern: Pattern {
    covering.has(pattern)
      == (change.appeared.has(pattern)
        or ((old covering).has(pattern) and not change.disappeared.has(pattern)))
  }

  // `remove_all` would visit every covering pattern, on every change.
  for pattern in change.disappeared { covering.swap_remove(pattern) }
  covering.add_all(change.appeared)
}
