// A small hub. Subscribers come and go, and it keeps its upstream source told what to send.
import topics { Change, Level, Pattern, TopicIndex }

// In this order, nobody misses a message or is served below their level in between.
fn tell_upstream(change: Change) {
  for pattern in change.appeared {
    Console.print("  upstream: start {pattern} at {change.level_of(pattern)}")
  }

  for pattern in change.changed {
    Console.print("  upstream: change {pattern} to {change.level_of(pattern)}")
  }

  for pattern in change.disappeared { Console.print("  upstream: stop {pattern}") }
}

fn subscribe(edit index: TopicIndex<Text>, name: Text, pattern: Str, level: Level) {
  Console.print("{name} subscribes to {pattern} at {level}")
  tell_upstream(index.subscribe(name, Pattern.parse(pattern), level))
}

fn disconnect(edit index: TopicIndex<Text>, name: Text) {
  Console.print("{name} disconnects")
  tell_upstream(index.unsubscribe_all(name))
}

fn publish(index: TopicIndex<Text>, topic: Str) {
  Console.print("a message arrives on {topic}")
  for recipient in index.lookup(topic) {
    best = recipient.matches[0]
    segments = (best.captures + best.remainder).join(", ")
    Console.print(
      "  to {recipient.subscriber} at {recipient.level}, by {best.pattern}, with [{segments}]"
    )
  }
}

fn main() {
  var index = TopicIndex<Text>.new()
  subscribe(edit index, "heating", "hq/+/temperature", 1)
  subscribe(edit index, "heating", "hq/3/+", 0)
  subscribe(edit index, "alarm", "+/+/smoke", 2)
  subscribe(edit index, "archive", "hq/#", 0)
  publish(index, "hq/3/temperature")
  publish(index, "depot/1/smoke")
  subscribe(edit index, "archive", "hq/#", 1)
  disconnect(edit index, "archive")
}
