// Times an index of a million subscriptions, and panics if any answer has the wrong size.
import topics { Pattern, TopicIndex }

const buildings = 100
const floors = 100
const sensors = 100
const total = buildings * floors * sensors

// Spreads consecutive numbers over the whole index, so that the caches don't flatter it.
fn topic(number: Int) -> Text {
  n = number * 7919 % total
  "b{n / (floors * sensors)}/f{n / sensors % floors}/s{n % sensors}"
}

fn time<E>(name: Str, calls: Int, expected: Int, call: fn(Int) -> Int fails E) fails E {
  start = Clock.monotonic()
  var answers = 0
  for n in 0..calls { answers += call(n) }
  elapsed = Clock.monotonic() - start
  if answers != expected {
    panic("{name}: expected {expected} answers, and got {answers}")
  }

  Console.print("{name}: {calls.with_noun("call", "calls")} in {elapsed.ms()} ms")
}

fn main() {
  var index = TopicIndex<Int>.new()
  time(
    "subscribe to one sensor",
    total,
    total,
    n => index.subscribe(n, Pattern.parse(topic(n))).appeared.size,
  )
  time("look up 1 recipient", total, total, n => index.lookup(topic(n)).size)

  everything = Pattern.parse("#")
  time("cover everything", 1, total, _ => index.subscribe(-1, everything).disappeared.size)
  time("uncover everything", 1, total, _ => index.unsubscribe(-1, everything).appeared.size)
  time(
    "subscribe to +/+/sensor",
    sensors,
    total,
    n => index.subscribe(-1, Pattern.parse("+/+/s{n}")).disappeared.size,
  )
  time("look up 2 recipients", total, 2 * total, n => index.lookup(topic(n)).size)
  time(
    "move all of those and back",
    1000,
    1000 * 2 * sensors,
    _ => index.move_subscriptions(-1, -2) + index.move_subscriptions(-2, -1),
  )
  time("leave all of those", 1, total, _ => index.unsubscribe_all(-1).appeared.size)

  crowded = Pattern.parse("news/#")
  time("subscribe to a shared pattern", 10_000, 1, n => index.subscribe(n, crowded).appeared.size)
  time("look up 10,000 recipients", 100, 100 * 10_000, _ => index.lookup("news/today").size)
  time("leave", total, total + 1, n => index.unsubscribe_all(n).disappeared.size)
}
