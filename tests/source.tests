// An upstream source that knows only what the changes told it.

import topics { Change }
import ./model

// The patterns that it has been asked for, with their levels.
pub data Source { levels: model.Levels = Map() }

pub fn Source.follow(edit self, change: Change) {
  @follow_closely(change, _ => {})
}

// Does what README.md tells a hub to, and shows `watch` the levels after each request. Every
// request has to be news, and has to be about a different pattern.
pub fn Source.follow_closely(edit self, change: Change, watch: fn(model.Levels)) {
  patterns = change.appeared.keys() + change.changed.keys() + change.disappeared.keys()
  expect Set.of(patterns).size == patterns.size

  for pattern in patterns {
    expect @levels.has("{pattern}") != change.appeared.has(pattern)
    if change.disappeared.has(pattern) {
      @levels.swap_remove("{pattern}")
    } else {
      expect @levels.put("{pattern}", change.level_of(pattern)) != change.level_of(pattern)
    }

    watch(@levels)
  }
}
