// The subscribers of one pattern, each with its level.

import ./level { Level }
import ./peak { Peak }

pub type Audience<S: Key + Copy + Owned> {
  pub readonly levels: Map<S, Level> = Map(),
  peak: Peak = Peak.new(),
}

pub fn Audience.new() -> Audience<S> {
  claim result.levels.is_empty()

  Audience {}
}

// Adds a subscriber, or replaces its level.
pub fn Audience.put(edit self, subscriber: S, level: Level) {
  claim @levels.get(subscriber) == level
  claim every other: S {
    other == subscriber or @levels.get(other) == (old @levels).get(other)
  }

  @levels[subscriber] = level
}

pub fn Audience.remove(edit self, subscriber: S) {
  claim not @levels.has(subscriber)
  claim every other: S {
    other == subscriber or @levels.get(other) == (old @levels).get(other)
  }

  @levels.swap_remove(subscriber)
  if not @levels.is_empty() and @peak.should_shrink(@levels.size) { @levels.shrink_to_fit() }
}
