// Compares the index with the model on what its small world lacks: any literals, long stems, and
// nodes with many children.

import random
import topics { Level, Pattern, TopicIndex }
import ./helpers { texts_of }
import ./model
import ./source { Source }

// An index on trial, what the model says is filed in it, and a source that follows its changes.
type Trial {
  index: TopicIndex<Int> = TopicIndex.new(),
  filed: Map<(Int, Text), Level> = Map(),
  source: Source = Source {},
}

fn Trial.subscribe(edit self, subscriber: Int, text: Text, level: Level = 0) {
  @filed[(subscriber, text)] = level
  @source.follow(@index.subscribe(subscriber, Pattern.parse(text), level))
}

fn Trial.unsubscribe(edit self, subscriber: Int, text: Text) {
  @filed.swap_remove((subscriber, text))
  @source.follow(@index.unsubscribe(subscriber, Pattern.parse(text)))
}

fn Trial.leave(edit self, subscriber: Int) {
  @filed.retain(((other, _), _) => other != subscriber)
  @source.follow(@index.unsubscribe_all(subscriber))
}

fn Trial.move(edit self, from: Int, to: Int) {
  expect @index.move_subscriptions(from, to) == model.move(edit @filed, from, to)
}

fn Trial.filed_by(self, subscriber: Int) -> List<Text> {
  @filed.keys().filter(((other, _)) => other == subscriber).map(((_, text)) => text)
}

fn Trial.expect_filed(self) {
  levels = model.highest(@filed.map(((_, text), level) => (copy text, Int(level))))
  expect @source.levels == model.covering_any_size(levels)
  expect Set.of(@source.levels.keys()) == Set.of(texts_of(@index.covering().keys()))
  for subscriber in 0..subscriber_count {
    expect texts_of(@index.patterns_of(subscriber)).sorted() == @filed_by(subscriber).sorted()
  }
}

// A subscriber, a pattern, and what its `+`s and its `#` stood for.
type Delivery = (Int, Text, (List<Text>, List<Text>))

fn Trial.expect_lookup(self, topic: Str) {
  var expected = List<Delivery>(), interested = List<(Int, Level)>()
  for subscriber in 0..subscriber_count {
    matching = @filed_by(subscriber).filter(text => model.matches(text, topic))
    if matching.map(text => @filed[(subscriber, text)]).max() is some(level) {
      interested.push((subscriber, level))
    }

    for text in model.most_specific_first(matching) {
      expected.push((subscriber, text, model.captures(text, topic) else panic("it matched")))
    }
  }

  recipients = @index.lookup(topic).sorted_by(recipient => recipient.subscriber)
  expect recipients.map(recipient => (recipient.subscriber, recipient.level)) == interested
  expect expected == recipients.flat_map(
    recipient => recipient.matches.map(
      found => (recipient.subscriber, found.pattern.text(), (found.captures, found.remainder))
    )
  )
  expect @source.levels.filter((text, _) => model.matches(text, topic)).values().max()
    == interested.map(((_, level)) => Int(level)).max()
}

const subscriber_count = 4

// Literals that a careless comparison, hash or printer would mix up.
const lookalikes: List<Text> = [
  "",
  " ",
  "a",
  "A",
  "a ",
  "a\0",
  "ab",
  "ba",
  "1",
  "01",
  "é",
  "e\u{301}",
  "$SYS",
  "*",
  "%2F",
  "x".repeat(300) + "1",
  "x".repeat(300) + "2",
]

// Makes a pattern from another by one small edit. Unrelated long ones would hardly ever overlap.
fn relative_of(pattern: Str, literals: [Text], edit rng: random.Rng) -> Text {
  var stem = pattern.split('/').filter(part => part != "#").map(part => Text(part))
  var has_remainder = pattern.ends_with("#")
  at = rng.below(stem.size + 1)
  match rng.below(6) {
    0 => has_remainder = not has_remainder
    1 if at < stem.size => stem[at] = "+"
    2 if at < stem.size => stem[at] = segment(literals, edit rng)
    3 => {
      // A much shorter one would soon cover everything else in the run.
      stem.truncate(max(at, stem.size * 3 / 4))
      has_remainder = true
    }
    4 => stem.push(segment(literals, edit rng))
    else => for _ in 0..rng.below(20) { stem.push(segment(literals, edit rng)) }
  }

  if has_remainder { stem.push("#") }
  stem.join("/")
}

fn segment(literals: [Text], edit rng: random.Rng) -> Text {
  if rng.below(4) == 0 { "+" } else { literals[rng.below(literals.size)] }
}

// Makes a topic by filling in a pattern's wildcards.
fn topic_of(pattern: Str, literals: [Text], edit rng: random.Rng) -> Text {
  pattern.split('/')
    .map(part => if part == "+" or part == "#" { segment(literals, edit rng) } else { Text(part) })
    .join("/")
}

// Makes one change, and returns the pattern that it was about.
fn Trial.change_at_random(
  edit self,
  literals: [Text],
  highest: Level,
  edit rng: random.Rng,
) -> Text {
  fresh = List.filled_by(1 + rng.below(12), _ => segment(literals, edit rng)).join("/")
  (owner, known) = copy (rng.choice(@filed.keys() + [(0, fresh)]) else panic("there's a fresh one"))
  subscriber = rng.below(subscriber_count)
  level = Level(rng.below(highest + 1))
  relative = relative_of(known, literals, edit rng)
  match rng.below(33) {
    0 => @leave(subscriber)
    1..=4 => @unsubscribe(owner, known)
    5..=6 => @unsubscribe(subscriber, known)
    7..=9 => @subscribe(subscriber, known, level)
    10..=11 => {
      @unsubscribe(owner, relative)
      return relative
    }
    12..=14 => @move(owner, subscriber)
    else => {
      @subscribe(subscriber, relative, level)
      return relative
    }
  }

  known
}

test "long patterns of any literals agree with the model after each change" (
  seed: u64,
  texts: List<Text>,
  highest: Level,
) {
  var trial = Trial {}, rng = random.new(seed)
  generated =
    texts.first_items(8).map(text => text.replace("/", "").replace("+", "").replace("#", ""))

  // A run draws on a few neighbors from the list, so that lookalikes meet.
  start = rng.below(lookalikes.size - 2)
  literals = lookalikes[start..start + 3] + generated
  for _ in 0..30 {
    pattern = trial.change_at_random(literals, highest, edit rng)
    trial.expect_filed()
    trial.expect_lookup(topic_of(pattern, literals, edit rng))
    trial.expect_lookup(topic_of(relative_of(pattern, literals, edit rng), literals, edit rng))
  }

  for subscriber in 0..subscriber_count { trial.leave(subscriber) }
  expect trial.source.levels.is_empty()
}

test "literals that look alike are kept apart, at any depth" {
  prefix = "a/".repeat(each(0, 3, 70))
  var trial = Trial {}
  for at, literal in lookalikes { trial.subscribe(at % subscriber_count, "{prefix}{literal}") }
  trial.expect_filed()
  for literal in lookalikes { trial.expect_lookup("{prefix}{literal}") }
}

test "a wildcard covers and uncovers hundreds of siblings" {
  set_time_limit(120s)
  var trial = Trial {}
  for n in 0..300 { trial.subscribe(n % 3, "hq/{n}/{lookalikes[n % 3]}") }

  wide: Text = each("hq/+/a", "+/+/+", "hq/#")
  trial.subscribe(3, wide)
  trial.expect_filed()
  trial.leave(1)
  trial.unsubscribe(3, wide)
  trial.expect_filed()
  for n in 0..300 by 13 { trial.expect_lookup("hq/{n}/{lookalikes[n % 3]}") }
}
