// Keeps track of which patterns in a collection no other single one covers.

import ./pattern { Pattern }
import ./trie { Trie }

// What one call did to the covering patterns.
pub data Change { appeared: Set<Pattern> = Set(), disappeared: Set<Pattern> = Set() }

pub fn Change.is_empty(self) -> Bool { @appeared.is_empty() and @disappeared.is_empty() }

// Folds in the change that came next. A pattern that came and went, or went and came, drops out.
internal fn Change.include(edit self, next: Change) {
  for pattern in next.appeared {
    if not @disappeared.swap_remove(pattern) { @appeared.add(pattern) }
  }

  for pattern in next.disappeared {
    if not @appeared.swap_remove(pattern) { @disappeared.add(pattern) }
  }
}

pub type Cover { pub readonly filed: Trie, pub readonly covering: Set<Pattern> }

pub fn Cover.new() -> Cover { Cover { filed: Trie.new(), covering: Set() } }

// Files a pattern. Unless it's covered, it takes the place of the covering patterns that it covers.
pub fn Cover.add(edit self, pattern: Pattern) -> Change {
  var change = Change {}
  if @filed.patterns_covering(pattern).is_empty() {
    change.appeared.add(pattern)
    for narrow in @filed.patterns_covered_by(pattern) {
      if @covering.has(narrow) { change.disappeared.add(narrow) }
    }
  }

  @filed.add(pattern)
  apply(edit @covering, change)
  change
}

// Removes a pattern. If it was a covering one, those that only it covered take its place.
pub fn Cover.remove(edit self, pattern: Pattern) -> Change {
  @filed.remove(pattern)

  var change = Change {}
  if @covering.has(pattern) {
    change.disappeared.add(pattern)
    for narrow in @filed.patterns_covered_by(pattern) {
      if @filed.patterns_covering(narrow).all(wide => wide == narrow) {
        change.appeared.add(narrow)
      }
    }
  }

  apply(edit @covering, change)
  change
}

fn apply(edit covering: Set<Pattern>, change: Change) {
  // `remove_all` would visit every covering pattern, on every change.
  for pattern in change.disappeared { covering.swap_remove(pattern) }
  covering.add_all(change.appeared)
}
