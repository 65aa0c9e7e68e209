// Checks what README.md says of speed: a call takes about as long in a crowded index as in a small
// one, as long as the crowd doesn't fit its topic or pattern.
// test/speed.sh runs it.
import topics { Change, Level, Pattern, TopicIndex }

const small_crowd = 20
const large_crowd = 20_000

// A call that visited the crowd would be hundreds of times as slow, so this leaves room for noise.
const allowed_slowdown = 5

const rounds = 15

const regular = -1  // Has all of the crowd's patterns.
const visitor = -2
const reconnected = -3  // The visitor's other id.

type Index = TopicIndex<Int>

// How long each kind of call took, by its name.
type Times = List<(Text, Duration)>

// A call's best time in the large index, and in the small one.
data Comparison { name: Text, elapsed: Duration, baseline: Duration }

fn main() -> u8 {
  comparisons = compare_crowds(crowd => crowded_index(crowd, 0), time_calls)
    + compare_crowds(crowd => crowded_index(crowd, 1), time_levels)
    + compare_twins(kept: "#", other: "+/#")
    + compare_twins(kept: "+/#", other: "#")
    + compare_crowds(archived_index, time_moves)
    + compare_crowds(crowd => branching_index(crowd, ""), index => time_shapes(edit index, ""))
    + compare_crowds(sharing_index, index => time_shapes(edit index, "top/"))
    + compare(site_index(0), site_index(1000), time_leaving)

  var failures = 0
  for Comparison { name, elapsed, baseline } in comparisons {
    is_slow = elapsed > baseline * allowed_slowdown
    if is_slow { failures += 1 }
    verdict = if is_slow { "TOO SLOW" } else { "ok" }
    Console.print("{verdict}: {name} took {elapsed}, against {baseline}")
  }

  if failures == 0 { 0 } else { 1 }
}

// Compares one kind of index with a small crowd and with a large one.
fn compare_crowds<E>(
  index_of: fn(Int) -> Index fails E,
  time_each: fn(edit Index) -> Times fails E,
) -> List<Comparison> fails E {
  compare(index_of(small_crowd), index_of(large_crowd), time_each)
}

// Times the same calls in two indexes, by turns. It keeps the best times, since a busy machine only
// ever adds to them. So that every round is alike, the calls have to leave an index as it was.
fn compare<E>(
  take small: Index,
  take large: Index,
  time_each: fn(edit Index) -> Times fails E,
) -> List<Comparison> fails E {
  var comparisons = Map<Text, Comparison>()
  for _ in 0..rounds {
    baselines = time_each(edit small)
    for at, (name, elapsed) in time_each(edit large) {
      baseline = baselines[at].1
      edit best = comparisons.get_or_insert(name, Comparison { name, elapsed, baseline })
      best.elapsed = min(best.elapsed, elapsed)
      best.baseline = min(best.baseline, baseline)
    }
  }

  comparisons.values()
}

// Times some calls, each of which has to give the expected answer.
fn time<E>(expected: Int, call: fn() -> Int fails E, calls: Int = 200) -> Duration fails E {
  start = Clock.monotonic()
  for _ in 0..calls {
    answer = call()
    if answer != expected { panic("expected {expected}, and got {answer}") }
  }

  Clock.monotonic() - start
}

// Subscribes and unsubscribes. Returns how many patterns the changes reported.
fn join_and_leave(edit index: Index, subscriber: Int, text: Str) -> Int {
  pattern = Pattern.parse(text)
  joined = index.subscribe(subscriber, pattern)
  left = index.unsubscribe(subscriber, pattern)
  size_of(joined) + size_of(left)
}

// Takes a visitor's subscription up to a level and back down, and ends it. Returns how many
// patterns the changes reported.
fn rise_and_fall(edit index: Index, text: Str, level: Level) -> Int {
  pattern = Pattern.parse(text)
  joined = index.subscribe(visitor, pattern)
  rose = index.subscribe(visitor, pattern, level)
  fell = index.subscribe(visitor, pattern)
  left = index.unsubscribe(visitor, pattern)
  size_of(joined) + size_of(rose) + size_of(fell) + size_of(left)
}

fn size_of(change: Change) -> Int {
  change.appeared.size + change.changed.size + change.disappeared.size
}

// The crowd stands on every side of "hq/3/smoke", and doesn't match it.
fn crowded_index(crowd: Int, level: Level) -> Index {
  var index = Index.new()
  for text in ["hq/3/smoke", "+/3/+", "depot/#", "lab/1"] {
    _ = index.subscribe(regular, Pattern.parse(text))
  }

  for n in 0..crowd {
    for text in ["n{n}/+/#", "hq/n{n}", "hq/3/n{n}", "hq/3/smoke/n{n}", "depot/n{n}", "+/n{n}/x"] {
      _ = index.subscribe(regular, Pattern.parse(text), level)
    }

    _ = index.subscribe(n, Pattern.parse("depot/#"), level)
  }

  index
}

// Times calls with no levels, among a crowd at level 0.
fn time_calls(edit index: Index) -> Times {
  [
    ("a lookup", time(1, () => index.lookup("hq/3/smoke").size)),
    ("a lookup that finds nobody", time(0, () => index.lookup("hq/4/smoke").size)),
    ("a lookup of + and #", time(0, () => index.lookup("+/+/#").size)),
    ("a new literal pattern", time(2, () => join_and_leave(edit index, visitor, "hq/new/door"))),
    ("a literal above the crowd", time(2, () => join_and_leave(edit index, visitor, "hq/3"))),
    ("one more of many patterns", time(2, () => join_and_leave(edit index, regular, "hq/new"))),
    ("a covered wildcard", time(0, () => join_and_leave(edit index, visitor, "depot/+"))),
    ("a shared wildcard", time(0, () => join_and_leave(edit index, visitor, "depot/#"))),
    ("a # that reaches little", time(4, () => join_and_leave(edit index, visitor, "lab/#"))),
    ("a + that reaches little", time(4, () => join_and_leave(edit index, visitor, "lab/+"))),
    ("a + across the crowd", time(2, () => join_and_leave(edit index, visitor, "+/+/new"))),
    ("subscribing again", time(0, () => size_of(index.subscribe(regular, Pattern.parse("+/3/+"))))),
    (
      "ending what isn't filed",
      time(0, () => size_of(index.unsubscribe(visitor, Pattern.parse("#")))),
    ),
    (
      "leaving altogether",
      time(1, () => {
        for text in ["hq/new", "depot/+", "depot/#"] {
          _ = index.subscribe(visitor, Pattern.parse(text))
        }

        index.unsubscribe_all(visitor).disappeared.size
      }),
    ),
  ]
}

// Times calls with levels, among a crowd at level 1.
fn time_levels(edit index: Index) -> Times {
  [
    ("a lookup among levels", time(1, () => index.lookup("hq/3/smoke").size)),
    (
      "a level that rises out of its cover",
      time(2, () => rise_and_fall(edit index, "depot/new", 2)),
    ),
    ("a level on a # that reaches little", time(6, () => rise_and_fall(edit index, "lab/#", 2))),
    ("a level on a + across the crowd", time(4, () => rise_and_fall(edit index, "+/+/new", 2))),
    ("a level on a covered wildcard", time(0, () => rise_and_fall(edit index, "depot/+", 1))),
    ("a level on a shared wildcard", time(0, () => rise_and_fall(edit index, "depot/#", 1))),
  ]
}

// The crowd shares both "#" and "+/#" at level 0, and the last to come holds one of them at 2.
fn twin_index(crowd: Int, kept: Str) -> Index {
  var index = crowded_index(crowd, 1)
  for n in 0..crowd {
    for text in ["#", "+/#"] { _ = index.subscribe(n, Pattern.parse(text)) }
  }

  _ = index.subscribe(regular, Pattern.parse(kept), 2)
  index
}

// Times empty changes to the kept twin, and to the other, whose level rises and falls beneath it.
fn compare_twins(kept: Str, other: Str) -> List<Comparison> {
  compare_crowds(
    crowd => twin_index(crowd, kept),
    index => {
      elapsed =
        time(0, () => rise_and_fall(edit index, kept, 2) + rise_and_fall(edit index, other, 1))
      [("levels while {kept} is kept", elapsed)]
    },
  )
}

// The visitor's patterns cover the whole crowd, which also shares one of them at a lower level.
fn archived_index(crowd: Int) -> Index {
  var index = crowded_index(crowd, 1)
  for text in ["#", "hq/#", "depot/#"] { _ = index.subscribe(visitor, Pattern.parse(text), 2) }
  index
}

fn time_moves(edit index: Index) -> Times {
  [
    (
      "moving patterns that cover the crowd",
      time(6, () => {
        moved = index.move_subscriptions(visitor, reconnected)
        moved + index.move_subscriptions(reconnected, visitor)
      }),
    ),
    (
      "moving to an id that has many patterns",
      time(1, () => {
        _ = index.subscribe(reconnected, Pattern.parse("depot/#"))
        index.move_subscriptions(reconnected, regular)
      }),
    ),
  ]
}

const longest_shape = 4

// The crowd branches at every depth, and all of its other segments are "common". So a search is
// slow if it follows a `+` blindly, and also if it goes by the wrong literal.
fn branching_index(crowd: Int, top: Str) -> Index {
  var index = Index.new()
  for depth in 0..longest_shape {
    for n in 0..crowd {
      parts = List.filled_by(longest_shape, at => if at == depth { "n{n}" } else { Text("common") })
      _ = index.subscribe(regular, Pattern.parse(top + parts.join("/")))
    }
  }

  index
}

// Like `branching_index`, one segment further down, and with a second crowd that has "rare" at
// every depth. That one's patterns only differ after it, so "rare" follows few different
// beginnings.
fn sharing_index(crowd: Int) -> Index {
  var index = branching_index(crowd, top: "top/")
  for n in 0..crowd {
    _ = index.subscribe(regular, Pattern.parse("other/{"rare/".repeat(longest_shape)}n{n}"))
  }

  index
}

// Every pattern of a few segments that has a wildcard and the literal "rare". In both of the
// indexes above, that's on few branches, if any.
fn shapes() -> List<Text> {
  var stems: List<Text> = [""], texts = List<Text>()
  for _ in 0..longest_shape {
    stems = stems.flat_map(stem => ["{stem}+/", "{stem}common/", "{stem}rare/"])
    for stem in stems { texts.extend([Text(stem.trim_suffix("/")), "{stem}#"]) }
  }

  texts.filter(text => text.contains("rare") and (text.has('+') or text.has('#')))
}

// Times the coming and going of each shape, put under `top`, while it covers just one other
// pattern.
fn time_shapes(edit index: Index, top: Str) -> Times {
  var times = Times()
  for shape in shapes() {
    text = top + shape
    covered = Pattern.parse(text.replace("+", "common").replace("#", "common"))
    _ = index.subscribe(regular, covered)
    times.push((text, time(4, () => join_and_leave(edit index, visitor, text), calls: 10)))
    _ = index.unsubscribe(regular, covered)
  }

  times
}

const doors = 2000

// The visitor has "site/#" and some patterns under it, each of which reaches all of another
// subscriber's branches.
fn site_index(covered_patterns: Int) -> Index {
  var index = Index.new()
  _ = index.subscribe(visitor, Pattern.parse("site/#"))
  for n in 0..covered_patterns { _ = index.subscribe(visitor, Pattern.parse("site/+/s{n}")) }
  for n in 0..doors {
    _ = index.subscribe(regular, Pattern.parse("site/n{n}/door"))
  }

  index
}

// The visitor can only leave once, so it leaves a copy of the index.
fn time_leaving(edit index: Index) -> Times {
  var site = copy index
  elapsed = time(doors, () => site.unsubscribe_all(visitor).appeared.size, calls: 1)
  [("leaving patterns that cover one another", elapsed)]
}
