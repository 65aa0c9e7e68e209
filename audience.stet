// The subscribers of one pattern, each with its level.

import ./level { Level }
import ./peak { Peak }

pub type Audience<S: Key + Copy + Owned> {
  pub readonly levels: Map<S, Level> = Map(),
  counts: [Int; 3] = [0; 3],  // How many are at each level, so the highest takes no search.
  peak: Peak = Peak.new(),
}
  claim every level: Level {
    @counts[level] == @levels.values().count(other => other == level)
  }

pub fn Audience.new() -> Audience<S> {
  claim result.levels.is_empty()

  Audience {}
}

// Returns the highest level among the subscribers, or none if there are none.
pub fn Audience.level(self) -> Level? {
  claim (result is none) == @levels.is_empty()
  claim if result is some(highest) {
    (any _, level in @levels { level == highest })
      and every _, level in @levels { level <= highest }
  }

  if @counts[2] > 0 { 2 } else if @counts[1] > 0 { 1 } else if @counts[0] > 0 { 0 } else { none }
}

// Adds a subscriber, or replaces its level.
pub fn Audience.put(edit self, subscriber: S, level: Level) {
  claim @levels.get(subscriber) == level
  claim every other: S {
    other == subscriber or @levels.get(other) == (old @levels).get(other)
  }

  if @levels.put(subscriber, level) is some(replaced) { @counts[replaced] -= 1 }
  @counts[level] += 1
}

pub fn Audience.remove(edit self, subscriber: S) {
  claim not @levels.has(subscriber)
  claim every other: S {
    other == subscriber or @levels.get(other) == (old @levels).get(other)
  }

  level = @levels.swap_remove(subscriber) else return
  @counts[level] -= 1
  if not @levels.is_empty() and @peak.should_shrink(@levels.size) { @levels.shrink_to_fit() }
}

// Gives one subscriber's place to another. If that one is here already, it gets the higher of their
// levels, so the audience's own level never changes.
internal fn Audience.move(edit self, from: S, to: S) {
  proved require @levels.has(from) and from != to
  claim not @levels.has(from)
  claim @levels.get(to) == max((old @levels)[from], (old @levels).get(to) else 0)
  claim every other: S {
    other == from or other == to or @levels.get(other) == (old @levels).get(other)
  }

  claim @level() == (old self).level()

  level = @levels.swap_remove(from) else panic("only a subscriber can move")
  @counts[level] -= 1
  @put(to, max(level, @levels.get(to) else level))

  // This waits until the end, so that taking another's place never resizes a crowd's table.
  if @peak.should_shrink(@levels.size) { @levels.shrink_to_fit() }
}
