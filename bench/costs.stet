// Checks what README.md says of speed: a call takes about as long in a crowded index as in a small
// one, as long as the crowd doesn't fit its topic or pattern.
// test/costs.sh runs it.
import topics { Change, Level, Pattern, TopicIndex }

const small_crowd = 20
const large_crowd = 20_000

// A call that visited the crowd would be hundreds of times as slow, so this leaves room for noise.
const allowed_slowdown = 5

const rounds = 15

const regular = -1  // Has all of the crowd's patterns.
const visitor = -2
const reconnected = -3  // The visitor's other id.

// The crowd stands on every side of "hq/3/smoke", and doesn't match it.
fn crowded_index(crowd: Int, level: Level = 0) -> TopicIndex<Int> {
  var index = TopicIndex<Int>.new()
  for text in ["hq/3/smoke", "+/3/+", "depot/#", "lab/1"] {
    _ = index.subscribe(regular, Pattern.parse(text))
  }

  for n in 0..crowd {
    for text in ["n{n}/+/#", "hq/n{n}", "hq/3/n{n}", "hq/3/smoke/n{n}", "depot/n{n}", "+/n{n}/x"] {
      _ = index.subscribe(regular, Pattern.parse(text), level)
    }

    _ = index.subscribe(n, Pattern.parse("depot/#"), level)
  }

  index
}

// Returns how many covering patterns appeared or disappeared.
fn join_and_leave(edit index: TopicIndex<Int>, subscriber: Int, text: Str) -> Int {
  pattern = Pattern.parse(text)
  joined = index.subscribe(subscriber, pattern)
  left = index.unsubscribe(subscriber, pattern)
  [joined, left].sum(change => change.appeared.size + change.disappeared.size)
}

// Times some calls, each of which has to give the expected answer.
fn time<E>(expected: Int, call: fn() -> Int fails E, calls: Int = 200) -> Duration fails E {
  start = Clock.monotonic()
  for _ in 0..calls {
    answer = call()
    if answer != expected { panic("expected {expected}, and got {answer}") }
  }

  Clock.monotonic() - start
}

// Each of these leaves the index as it was.
fn time_calls(edit index: TopicIndex<Int>) -> List<(Text, Duration)> {
  [
    ("a lookup", time(1, () => index.lookup("hq/3/smoke").size)),
    ("a lookup that finds nobody", time(0, () => index.lookup("hq/4/smoke").size)),
    ("a lookup of + and #", time(0, () => index.lookup("+/+/#").size)),
    ("a new literal pattern", time(2, () => join_and_leave(edit index, visitor, "hq/new/door"))),
    ("a literal above the crowd", time(2, () => join_and_leave(edit index, visitor, "hq/3"))),
    ("one more of many patterns", time(2, () => join_and_leave(edit index, regular, "hq/new"))),
    ("a covered wildcard", time(0, () => join_and_leave(edit index, visitor, "depot/+"))),
    ("a shared wildcard", time(0, () => join_and_leave(edit index, visitor, "depot/#"))),
    ("a # that reaches little", time(4, () => join_and_leave(edit index, visitor, "lab/#"))),
    ("a + that reaches little", time(4, () => join_and_leave(edit index, visitor, "lab/+"))),
    ("a + across the crowd", time(2, () => join_and_leave(edit index, visitor, "+/+/new"))),
    (
      "subscribing again",
      time(0, () => index.subscribe(regular, Pattern.parse("+/3/+")).appeared.size),
    ),
    (
      "ending what isn't filed",
      time(0, () => index.unsubscribe(visitor, Pattern.parse("#")).appeared.size),
    ),
    (
      "leaving altogether",
      time(1, () => {
        for text in ["hq/new", "depot/+", "depot/#"] {
          _ = index.subscribe(visitor, Pattern.parse(text))
        }

        index.unsubscribe_all(visitor).disappeared.size
      }),
    ),
  ]
}

// Takes a visitor's subscription up to a level and back down, and ends it. Returns how many
// patterns the changes reported.
fn rise_and_fall(edit index: TopicIndex<Int>, text: Str, level: Level) -> Int {
  pattern = Pattern.parse(text)
  joined = index.subscribe(visitor, pattern)
  rose = index.subscribe(visitor, pattern, level)
  fell = index.subscribe(visitor, pattern)
  left = index.unsubscribe(visitor, pattern)
  size_of(joined) + size_of(rose) + size_of(fell) + size_of(left)
}

fn size_of(change: Change) -> Int {
  change.appeared.size + change.changed.size + change.disappeared.size
}

// Times calls with levels, among a crowd at level 1. Each leaves the index as it was.
fn time_levels(edit index: TopicIndex<Int>) -> List<(Text, Duration)> {
  [
    ("a lookup among levels", time(1, () => index.lookup("hq/3/smoke").size)),
    (
      "a level that rises out of its cover",
      time(2, () => rise_and_fall(edit index, "depot/new", 2)),
    ),
    ("a level on a # that reaches little", time(6, () => rise_and_fall(edit index, "lab/#", 2))),
    ("a level on a + across the crowd", time(4, () => rise_and_fall(edit index, "+/+/new", 2))),
    ("a level on a covered wildcard", time(0, () => rise_and_fall(edit index, "depot/+", 1))),
    ("a level on a shared wildcard", time(0, () => rise_and_fall(edit index, "depot/#", 1))),
  ]
}

// The crowd shares both "#" and "+/#" at level 0, and the last to come holds one of them at 2.
fn twin_index(crowd: Int, kept: Str) -> TopicIndex<Int> {
  var index = crowded_index(crowd, 1)
  for n in 0..crowd {
    for text in ["#", "+/#"] { _ = index.subscribe(n, Pattern.parse(text)) }
  }

  _ = index.subscribe(regular, Pattern.parse(kept), 2)
  index
}

// Times empty changes to the kept twin, and to the other, whose level rises and falls beneath it.
fn time_twins(edit index: TopicIndex<Int>, kept: Str, other: Str) -> Duration {
  time(0, () => rise_and_fall(edit index, kept, 2) + rise_and_fall(edit index, other, 1))
}

// The visitor's patterns cover the whole crowd, which also shares one of them at a lower level.
fn archived_index(crowd: Int) -> TopicIndex<Int> {
  var index = crowded_index(crowd, 1)
  for text in ["#", "hq/#", "depot/#"] { _ = index.subscribe(visitor, Pattern.parse(text), 2) }
  index
}

// Times moves in such an index. Each leaves it as it was.
fn time_moves(edit index: TopicIndex<Int>) -> List<(Text, Duration)> {
  [
    (
      "moving patterns that cover the crowd",
      time(6, () => {
        moved = index.move_subscriptions(visitor, reconnected)
        moved + index.move_subscriptions(reconnected, visitor)
      }),
    ),
    (
      "moving to an id that has many patterns",
      time(1, () => {
        _ = index.subscribe(reconnected, Pattern.parse("depot/#"))
        index.move_subscriptions(reconnected, regular)
      }),
    ),
  ]
}

// Times the leaving of a subscriber that has "site/#" and some patterns under it, each of which
// reaches all of another subscriber's branches.
fn time_leaving(covered_patterns: Int) -> Duration {
  var index = TopicIndex<Int>.new()
  _ = index.subscribe(visitor, Pattern.parse("site/#"))
  for n in 0..covered_patterns { _ = index.subscribe(visitor, Pattern.parse("site/+/s{n}")) }
  for n in 0..2000 {
    _ = index.subscribe(regular, Pattern.parse("site/n{n}/door"))
  }

  start = Clock.monotonic()
  if index.unsubscribe_all(visitor).appeared.size != 2000 { panic("expected 2000 to appear") }
  Clock.monotonic() - start
}

const longest_shape = 4

// Every pattern of a few segments that has a wildcard, and a literal that the crowd doesn't use.
fn shapes() -> List<Text> {
  var stems: List<Text> = [""], texts = List<Text>()
  for _ in 0..longest_shape {
    stems = stems.flat_map(stem => ["{stem}+/", "{stem}common/", "{stem}rare/"])
    for stem in stems { texts.extend([Text(stem.trim_suffix("/")), "{stem}#"]) }
  }

  texts.filter(text => text.contains("rare") and (text.has('+') or text.has('#')))
}

// The crowd branches at every depth, and all of its other segments are "common". So a search is
// slow if it follows a `+` blindly, and also if it goes by the wrong literal.
fn branching_index(crowd: Int, top: Str = "") -> TopicIndex<Int> {
  var index = TopicIndex<Int>.new()
  for depth in 0..longest_shape {
    for n in 0..crowd {
      parts = List.filled_by(longest_shape, at => if at == depth { "n{n}" } else { Text("common") })
      _ = index.subscribe(regular, Pattern.parse(top + parts.join("/")))
    }
  }

  index
}

// Times the coming and going of a pattern that covers just one other.
fn time_shape(edit index: TopicIndex<Int>, text: Str) -> Duration {
  covered = Pattern.parse(text.replace("+", "common").replace("#", "common"))
  _ = index.subscribe(regular, covered)
  elapsed = time(4, () => join_and_leave(edit index, visitor, text), calls: 10)
  _ = index.unsubscribe(regular, covered)
  elapsed
}

// Like `branching_index`, one segment further down, and with a second crowd that has "rare" at
// every depth. That one's patterns only differ after it, so "rare" follows few different
// beginnings.
fn sharing_index(crowd: Int) -> TopicIndex<Int> {
  var index = branching_index(crowd, top: "top/")
  for n in 0..crowd {
    _ = index.subscribe(regular, Pattern.parse("other/{"rare/".repeat(longest_shape)}n{n}"))
  }

  index
}

// A call's best time and its baseline's. A busy machine only ever adds to either.
type Timing { elapsed: Duration, baseline: Duration }

fn record(edit timings: Map<Text, Timing>, name: Str, timing: Timing) {
  edit best = timings.get_or_insert(name, timing)
  best.elapsed = min(best.elapsed, timing.elapsed)
  best.baseline = min(best.baseline, timing.baseline)
}

fn record_levels(edit timings: Map<Text, Timing>) {
  var small = crowded_index(small_crowd, 1), large = crowded_index(large_crowd, 1)
  for _ in 0..rounds {
    baselines = time_levels(edit small)
    for at, (name, elapsed) in time_levels(edit large) {
      record(edit timings, name, Timing { elapsed, baseline: baselines[at].1 })
    }
  }

  for (kept, other) in [("#", "+/#"), ("+/#", "#")] {
    var few = twin_index(small_crowd, kept), many = twin_index(large_crowd, kept)
    for _ in 0..rounds {
      baseline = time_twins(edit few, kept, other)
      elapsed = time_twins(edit many, kept, other)
      record(edit timings, "levels while {kept} is kept", Timing { elapsed, baseline })
    }
  }
}

fn record_moves(edit timings: Map<Text, Timing>) {
  var small = archived_index(small_crowd), large = archived_index(large_crowd)
  for _ in 0..rounds {
    baselines = time_moves(edit small)
    for at, (name, elapsed) in time_moves(edit large) {
      record(edit timings, name, Timing { elapsed, baseline: baselines[at].1 })
    }
  }
}

fn record_shared_literals(edit timings: Map<Text, Timing>) {
  var small = sharing_index(small_crowd), large = sharing_index(large_crowd)
  for _ in 0..rounds {
    for text in shapes().map(shape => "top/{shape}") {
      baseline = time_shape(edit small, text)
      record(edit timings, text, Timing { elapsed: time_shape(edit large, text), baseline })
    }
  }
}

fn main() -> u8 {
  var small = crowded_index(small_crowd), large = crowded_index(large_crowd)
  var sparse = branching_index(small_crowd), dense = branching_index(large_crowd)
  var timings = Map<Text, Timing>()
  for _ in 0..rounds {
    baselines = time_calls(edit small)
    for at, (name, elapsed) in time_calls(edit large) {
      record(edit timings, name, Timing { elapsed, baseline: baselines[at].1 })
    }

    leaving = Timing { elapsed: time_leaving(1000), baseline: time_leaving(0) }
    record(edit timings, "leaving patterns that cover one another", leaving)

    for text in shapes() {
      baseline = time_shape(edit sparse, text)
      record(edit timings, text, Timing { elapsed: time_shape(edit dense, text), baseline })
    }
  }

  record_levels(edit timings)
  record_moves(edit timings)
  record_shared_literals(edit timings)

  var failures = 0
  for name, timing in timings {
    is_slow = timing.elapsed > timing.baseline * allowed_slowdown
    if is_slow { failures += 1 }
    verdict = if is_slow { "TOO SLOW" } else { "ok" }
    Console.print("{verdict}: {name} took {timing.elapsed}, against {timing.baseline}")
  }

  if failures == 0 { 0 } else { 1 }
}
