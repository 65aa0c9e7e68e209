// Compares the index with the model on what its small world lacks: any literals, long stems, and
// nodes with many children. These tests see only what a caller would.

import random
import topics { Change, Level, Pattern, TopicIndex }
import ../model

// The index, what the model says is filed, and what a source that follows the changes was sent.
type Hub {
  index: TopicIndex<Int> = TopicIndex.new(),
  filed: Map<(Int, Text), Level> = Map(),
  upstream: model.Levels = Map(),
}

fn Hub.subscribe(edit self, subscriber: Int, text: Text, level: Level = 0) {
  @filed[(subscriber, text)] = level
  @forward(@index.subscribe(subscriber, Pattern.parse(text), level))
}

fn Hub.unsubscribe(edit self, subscriber: Int, text: Text) {
  @filed.swap_remove((subscriber, text))
  @forward(@index.unsubscribe(subscriber, Pattern.parse(text)))
}

fn Hub.leave(edit self, subscriber: Int) {
  @filed.retain(((other, _), _) => other != subscriber)
  @forward(@index.unsubscribe_all(subscriber))
}

fn Hub.move(edit self, from: Int, to: Int) {
  expect @index.move_subscriptions(from, to) == model.move(edit @filed, from, to)
}

fn Hub.forward(edit self, change: Change) {
  expect not change.appeared.has_any(change.disappeared)
  expect not change.changed.has_any(change.appeared.union(change.disappeared))
  for pattern in change.appeared {
    expect @upstream.put("{pattern}", change.level_of(pattern)) is none
  }

  for pattern in change.changed {
    level = change.level_of(pattern)
    expect @upstream.put("{pattern}", level) is some(earlier) and earlier != level
  }

  for pattern in change.disappeared { expect @upstream.swap_remove("{pattern}") is not none }
}

fn Hub.texts_of(self, subscriber: Int) -> List<Text> {
  @filed.keys().filter(((other, _)) => other == subscriber).map(((_, text)) => text)
}

fn Hub.expect_filed(self) {
  levels = model.highest(@filed.map(((_, text), level) => (copy text, Int(level))))
  expect @upstream == model.covering_any_size(levels)
  expect Set.of(@upstream.keys()) == Set.of(@index.covering().map(pattern => pattern.text()))
  for subscriber in 0..subscriber_count {
    expect @index.patterns_of(subscriber).map(pattern => pattern.text()).sorted()
      == @texts_of(subscriber).sorted()
  }
}

// A subscriber, a pattern, and what its `+`s and its `#` stood for.
type Delivery = (Int, Text, (List<Text>, List<Text>))

fn Hub.expect_lookup(self, topic: Str) {
  var expected = List<Delivery>(), interested = List<(Int, Level)>()
  for subscriber in 0..subscriber_count {
    matching = @texts_of(subscriber).filter(text => model.matches(text, topic))
    if matching.map(text => @filed[(subscriber, text)]).max() is some(level) {
      interested.push((subscriber, level))
    }

    for text in model.most_specific_first(matching) {
      expected.push((subscriber, text, model.captures(text, topic) else panic("it matched")))
    }
  }

  recipients = @index.lookup(topic).sorted_by(recipient => recipient.subscriber)
  expect recipients.map(recipient => (recipient.subscriber, recipient.level)) == interested
  expect expected == recipients.flat_map(
    recipient => recipient.matches.map(
      found => (recipient.subscriber, found.pattern.text(), (found.captures, found.remainder))
    )
  )
  expect @upstream.filter((text, _) => model.matches(text, topic)).values().max()
    == interested.map(((_, level)) => Int(level)).max()
}

const subscriber_count = 4

// Literals that a careless comparison, hash or printer would mix up.
const lookalikes: List<Text> = [
  "",
  " ",
  "a",
  "A",
  "a ",
  "a\0",
  "ab",
  "ba",
  "1",
  "01",
  "é",
  "e\u{301}",
  "$SYS",
  "*",
  "%2F",
  "x".repeat(300) + "1",
  "x".repeat(300) + "2",
]

// Makes a pattern from another by one small edit. Unrelated long ones would hardly ever overlap.
fn relative_of(pattern: Str, literals: [Text], edit rng: random.Rng) -> Text {
  var stem = pattern.split('/').filter(part => part != "#").map(part => Text(part))
  var has_remainder = pattern.ends_with("#")
  at = rng.below(stem.size + 1)
  match rng.below(6) {
    0 => has_remainder = not has_remainder
    1 if at < stem.size => stem[at] = "+"
    2 if at < stem.size => stem[at] = segment(literals, edit rng)
    3 => {
      // A much shorter one would soon cover everything else in the run.
      stem.truncate(max(at, stem.size * 3 / 4))
      has_remainder = true
    }
    4 => stem.push(segment(literals, edit rng))
    else => for _ in 0..rng.below(20) { stem.push(segment(literals, edit rng)) }
  }

  if has_remainder { stem.push("#") }
  stem.join("/")
}

fn segment(literals: [Text], edit rng: random.Rng) -> Text {
  if rng.below(4) == 0 { "+" } else { literals[rng.below(literals.size)] }
}

// Makes a topic by filling in a pattern's wildcards.
fn topic_of(pattern: Str, literals: [Text], edit rng: random.Rng) -> Text {
  pattern.split('/')
    .map(part => if part == "+" or part == "#" { segment(literals, edit rng) } else { Text(part) })
    .join("/")
}

// Makes one change, and returns the pattern that it was about.
fn Hub.change_at_random(edit self, literals: [Text], highest: Level, edit rng: random.Rng) -> Text {
  fresh = List.filled_by(1 + rng.below(12), _ => segment(literals, edit rng)).join("/")
  (owner, known) = copy (rng.choice(@filed.keys() + [(0, fresh)]) else panic("there's a fresh one"))
  subscriber = rng.below(subscriber_count)
  level = Level(rng.below(highest + 1))
  relative = relative_of(known, literals, edit rng)
  match rng.below(33) {
    0 => @leave(subscriber)
    1..=4 => @unsubscribe(owner, known)
    5..=6 => @unsubscribe(subscriber, known)
    7..=9 => @subscribe(subscriber, known, level)
    10..=11 => {
      @unsubscribe(owner, relative)
      return relative
    }
    12..=14 => @move(owner, subscriber)
    else => {
      @subscribe(subscriber, relative, level)
      return relative
    }
  }

  known
}

test "long patterns of any literals agree with the model after each change" (
  seed: u64,
  texts: List<Text>,
  highest: Level,
) {
  var hub = Hub {}, rng = random.new(seed)
  generated =
    texts.first_items(8).map(text => text.replace("/", "").replace("+", "").replace("#", ""))

  // A run draws on a few neighbors from the list, so that lookalikes meet.
  start = rng.below(lookalikes.size - 2)
  literals = lookalikes[start..start + 3] + generated
  for _ in 0..30 {
    pattern = hub.change_at_random(literals, highest, edit rng)
    hub.expect_filed()
    hub.expect_lookup(topic_of(pattern, literals, edit rng))
    hub.expect_lookup(topic_of(relative_of(pattern, literals, edit rng), literals, edit rng))
  }

  for subscriber in 0..subscriber_count { hub.leave(subscriber) }
  expect hub.upstream.is_empty()
}

test "literals that look alike are kept apart, at any depth" {
  prefix = "a/".repeat(each(0, 3, 70))
  var hub = Hub {}
  for at, literal in lookalikes { hub.subscribe(at % subscriber_count, "{prefix}{literal}") }
  hub.expect_filed()
  for literal in lookalikes { hub.expect_lookup("{prefix}{literal}") }
}

test "a wildcard covers and uncovers hundreds of siblings" {
  set_time_limit(120s)
  var hub = Hub {}
  for n in 0..300 { hub.subscribe(n % 3, "hq/{n}/{lookalikes[n % 3]}") }

  wide: Text = each("hq/+/a", "+/+/+", "hq/#")
  hub.subscribe(3, wide)
  hub.expect_filed()
  hub.leave(1)
  hub.unsubscribe(3, wide)
  hub.expect_filed()
  for n in 0..300 by 13 { hub.expect_lookup("hq/{n}/{lookalikes[n % 3]}") }
}
