// A small hub. Subscribers come and go, and it keeps its upstream source told what to send.
import topics { Change, Pattern, TopicIndex }

// New patterns go first, so that no message is missed in between.
fn tell_upstream(change: Change) {
  for pattern in change.appeared { Console.print("  upstream: start {pattern}") }
  for pattern in change.disappeared { Console.print("  upstream: stop {pattern}") }
}

fn subscribe(edit index: TopicIndex<Text>, name: Text, pattern: Str) {
  Console.print("{name} subscribes to {pattern}")
  tell_upstream(index.subscribe(name, Pattern.parse(pattern)))
}

fn disconnect(edit index: TopicIndex<Text>, name: Text) {
  Console.print("{name} disconnects")
  tell_upstream(index.unsubscribe_all(name))
}

fn publish(index: TopicIndex<Text>, topic: Str) {
  Console.print("a message arrives on {topic}")
  for recipient in index.lookup(topic) {
    best = recipient.matches[0]
    segments = (best.captures + best.remainder).join(", ")
    Console.print("  to {recipient.subscriber}, by {best.pattern}, with [{segments}]")
  }
}

fn main() {
  var index = TopicIndex<Text>.new()
  subscribe(edit index, "heating", "hq/+/temperature")
  subscribe(edit index, "heating", "hq/3/+")
  subscribe(edit index, "alarm", "+/+/smoke")
  subscribe(edit index, "archive", "hq/#")
  publish(index, "hq/3/temperature")
  publish(index, "depot/1/smoke")
  disconnect(edit index, "archive")
}
