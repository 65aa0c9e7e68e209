// A hub that makes every call in README.md. test/release.sh adds its `Subscriber` and `client`.

must terminate

import hub/topics { Change, Level, Pattern, PatternError, TopicIndex }

fn main() {
  for text in ["a/#/b", "floor+"] {
    _ = Pattern.parse(text) catch PatternError(e) { Console.print("{e}") }
  }

  (wide, narrow) = (Pattern.parse("hq/+/#"), Pattern.parse("hq/3/smoke"))
  Console.print("{wide.matches("hq/3")} {wide.covers(narrow)}")

  var index = TopicIndex<Subscriber>.new()
  report(index.subscribe(client(1), narrow))
  report(index.subscribe(client(2), wide, Level.of(1) else panic("1 is a level")))
  report(index.subscribe(client(3), wide, 2))
  Console.print("moved {index.move_subscriptions(client(3), client(1))}")

  for recipient in index.lookup("hq/3/smoke") {
    for found in recipient.matches {
      Console.print("{recipient.subscriber} at {recipient.level}: {found.pattern}")
      Console.print("{found.captures} {found.remainder}")
    }
  }

  for pattern in index.covering() { Console.print("covering {pattern}") }
  for pattern, level in index.covering_levels() { Console.print("{pattern} at {level}") }
  for pattern in index.patterns_of(client(1)) {
    level = index.level_of(client(1), pattern) else panic("it's one of the client's")
    Console.print("{pattern} at {level}, shared: {index.is_subscribed(client(2), pattern)}")
  }

  report(index.unsubscribe(client(2), wide))
  report(index.unsubscribe_all(client(1)))
}

fn report(change: Change) {
  if change.is_empty() { Console.print("no change") }
  for pattern in change.appeared { Console.print("start {pattern} at {change.level_of(pattern)}") }
  for pattern in change.changed { Console.print("change {pattern} to {change.level_of(pattern)}") }
  for pattern in change.disappeared { Console.print("stop {pattern}") }
}
