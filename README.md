# topics

A wildcard topic index for a message hub, as a Stet package. It files subscribers under patterns in a
trie, finds everyone who's interested in a topic, and keeps the *covering patterns*: those that no
other single pattern covers at as high a delivery level. They're all that a hub has to forward to its
upstream source.

Add it to your program with `stet add PATH_TO_THIS_FOLDER hub/topics`, and then:

```stet
import hub/topics { Level, Pattern, TopicIndex }

fn main() {
  var index = TopicIndex<Text>.new()
  subscribe(edit index, "panel", "hq/+/smoke", 2)
  subscribe(edit index, "fan", "hq/3/+", 1)
  subscribe(edit index, "archive", "hq/#", 0)
  subscribe(edit index, "archive", "hq/#", 1)

  for recipient in index.lookup("hq/3/smoke") {
    best = recipient.matches[0]
    Console.print("{recipient.subscriber} at {recipient.level}: {best.captures} {best.remainder}")
  }
}

fn subscribe(edit index: TopicIndex<Text>, name: Text, text: Str, level: Level) {
  change = index.subscribe(name, Pattern.parse(text), level)

  // Start, then change, and stop last. In any other order, a subscriber could miss a message in
  // between, or get it below its level.
  for pattern in change.appeared { Console.print("start {pattern} at {change.level_of(pattern)}") }
  for pattern in change.changed { Console.print("change {pattern} to {change.level_of(pattern)}") }
  for pattern in change.disappeared { Console.print("stop {pattern}") }
}
```
```text
start hq/+/smoke at 2
start hq/3/+ at 1
start hq/# at 0
change hq/# to 1
stop hq/3/+
fan at 1: ["smoke"] []
panel at 2: ["3"] []
archive at 1: [] ["3", "smoke"]
```

demo/main.stet is a slightly larger hub.

## Patterns
Topics and patterns are segments separated by `/`. There's no limit on their length or number, so a
hub with untrusted clients should set its own.

| In a pattern | Matches |
|-|-|
| `boiler` | Just that segment, byte for byte. A segment may be empty. |
| `+` | Any one segment. |
| `#`, only at the end | Any remainder, even none: `hq/#` matches `hq` and `hq/3/smoke`. |

One pattern covers another if it matches every topic that the other does. Only `#` and `+/#` match
the very same topics, and there `#` counts as the cover.

A leading `$` isn't special, as it is in MQTT. If your source is an MQTT broker, keep the patterns
that start with one in an index of their own, or `#` will displace them and you'll miss their messages.

## Levels
A subscription's `Level` is 0 (at most once), 1 (at least once) or 2 (exactly once), and is 0 if you
give none. For a number from a client, `Level.of(number)` returns none if it isn't one of those.

A filed pattern's level is the highest among its subscribers. It's a covering pattern unless one other
covers it at a level at least as high. So a narrow pattern stays beside a wider one whose level is
lower, and never raises it. Of `#` and `+/#`, only the higher is kept, and `#` at equal levels.

## Calls
A subscriber is any value that can be a Map's key and owns its data, such as an Int or a Text.

| Call | What it does |
|-|-|
| `Pattern.parse(text)` | Reads a pattern. It fails with a `PatternError` for one like `a/#/b` or `floor+`. |
| `pattern.matches(topic)`, `pattern.covers(other)` | Test one pattern, with no index. |
| `index.subscribe(subscriber, pattern, level = 0)` | Files a subscription or replaces its level, and returns a `Change`. |
| `index.unsubscribe(subscriber, pattern)` | Ends one, and returns a `Change`. |
| `index.unsubscribe_all(subscriber)` | Ends all of a subscriber's, and returns the net `Change`. |
| `index.move_subscriptions(from, to)` | Moves all of one id's to another, and returns how many left the old id. |
| `index.lookup(topic)` | Returns a `Recipient` for each interested subscriber. |
| `index.covering()` | Returns the set of covering patterns. |
| `index.covering_levels()` | Returns a new Map from each covering pattern to its level. |
| `index.level_of(subscriber, pattern)` | Returns a subscription's level, or none if there's no such subscription. |
| `index.is_subscribed(subscriber, pattern)`, `index.patterns_of(subscriber)` | Say what's filed. |

A `Change` has three sets of covering patterns, and no pattern is in two: those that `appeared`, those
that stayed but whose level `changed`, and those that `disappeared`. Act on them in that order.
`change.level_of(pattern)` is the new level of one that appeared or changed, and panics for any other.
`change.is_empty()` is true if all three sets are empty.

A `Recipient` has the `subscriber`, the `level` to deliver at, which is the highest of its own
subscriptions that matched, and its `matches`: one for each of those, the most specific first. Each
has the `pattern`, the `captures` of its `+`s, and the `remainder` that its `#` matched.

## Moving to a new id
When a client reconnects under a new id, call `index.move_subscriptions(old_id, new_id)`. Each
subscription becomes the new id's at the level that it had, and the old id is left with none. The
covering patterns and their levels don't change, so there's nothing to tell your source.

The new id keeps any patterns that it already has. One that both ids have is counted as moved, and
becomes one subscription at the higher of their levels. For the lower one, `subscribe` after the move.
Moving from an id that has none, or from an id to itself, does nothing and returns 0.

## Speed
A lookup follows only the branches that fit its topic. A change costs about the same, however many
share its pattern, unless that pattern appears, disappears or changes level as a covering one. Then it
also searches for the patterns that it covers, at any level, so the cost of `#` or `+/+/smoke` grows
with how many those are. Removing or lowering such a pattern also costs a lookup for each one that it
displaced. `unsubscribe_all` costs a change for each of the subscriber's patterns. A move's cost goes
with the number moved, however many patterns they cover and however many share them.

For a pattern that covers nothing, **that search is only slow if a `+` stands for many branches, and
every literal after it is on many branches too.** A literal's branches are the different beginnings
that it follows in that position, however many patterns go on from them. Say that many cars each have
`cars/vN/#`, and many trucks each have `trucks/tN/cmd`:
- `cars/+/cmd` is slow, since `cmd` follows every truck. So is `cars/+`, which has no literal to go by.
  Among 200,000 of each, either takes a few milliseconds.
- A map tile like `cars/+/3/2/1` is quick among any number of cars and tiles, since its `3` only
  follows `cars/+`.

bench/main.stet times an index of a million subscriptions, which peaks at 850 MB. On one core, a
lookup took about 1 µs plus 0.04 µs for each recipient, and filing or removing a literal pattern 2.5 µs.
`+/+/sensor` took 10 ms to cover 10,000 patterns, and `#` took 1 s to cover all million. With all of
those at level 1 or 2, the peak was 950 MB, and changing the level of `#` took 1 to 2 s. An empty
change on a `#` that 100,000 shared took 0.2 µs. Moving 100 subscriptions that covered all million
took 16 µs, and moving a million took 0.7 s.

Use `stet build` for a large index. Under `stet run` or `--dev`, filing a pattern takes longer the
more are filed, as std's IdMap does there: 40,000 took 4.5 s, against 0.07 s.

## What's proved
- A lookup returns everyone who has a matching pattern, nobody else, and nobody twice. Each comes
  with just its patterns that match, and the segments that their wildcards stood for, and at the
  highest level of its own matching subscriptions.
- A recipient's matches come most specific first, as NOTES.md defines that. None repeats, and a
  pattern always comes before any that covers it.
- Subscribing or unsubscribing files, replaces or ends just the subscriptions that the call names.
  All others stay, at the levels that they had.
- A move gives the new id the patterns of both ids, so it gets just the messages that either would
  have. Each keeps its level, or the higher one if both ids had it. The old id is left with none, and
  the call returns how many it had. Other ids' subscriptions, the covering patterns and their levels
  stay as they were. A move from an id that has none, or to the same id, changes nothing and returns 0.
- `patterns_of` lists just the subscriber's patterns, each once.
- The covering patterns and their levels follow the rule under [Levels](#levels) exactly. So a hub
  that forwards them fetches each topic at the highest level that anyone wants it, and fetches no
  topic that nobody wants.
- Each `Change` is exactly the difference between the covering patterns and their levels before and
  after the call, so a hub that acts on it holds just those. No pattern is in two of its sets.
- `a.covers(b)` is true just when `a` matches all of `b`'s topics, except that `+/#` doesn't cover `#`.
- `parse` accepts just the texts whose wildcards are whole segments, with any `#` last, and returns
  the pattern that the text spells. Otherwise its error names the first faulty segment, and the fault.
- A pattern prints as the very text that it was parsed from, so parsing that gives the same pattern.
- A lookup makes one search of the trie, which follows only the branches that fit its topic.
  `subscribe` and `unsubscribe` search for what their pattern covers only if that pattern is in the
  `Change` that they return.
- Every call ends, and none panics in the package's own code, unless you ask `change.level_of` about
  a pattern that didn't appear or change.

`stet prove` proves the index with Int subscribers. `stet publish` proves all but the last two of those
rules again for any type of subscriber. No proof rules out running out of memory, or says how long a
call takes.

To rely on one of these rules in a hub's own proofs, put a claim on the hub's function that makes the
call, as test/support/relying.stet.in does. The hub's release then proves what it needs of the package,
which takes about half a minute. If the hub added a published copy, and its entry in package.stet ends
in `trusted`, the release assumes the package's claims instead. A hub with no claims needs neither.

A hub may say `must terminate` and `must only panic explicitly`. A file that calls the index can't say
`must not panic`, since a hub's release doesn't take the last rule as enough for that.

## What's only tested
- **Time.** test/speed.sh times lookups and changes, and fails if one is five times as slow when there
  are a thousand times as many patterns that don't fit it. That includes every mix of up to four
  wildcards and literals in which one literal is on few branches, even if the crowd has it, and
  empty changes of level on patterns that the crowd shares. It also checks that `unsubscribe_all`
  doesn't search the branches of the subscriber's covered patterns, and holds a move to the same limit
  when its patterns cover the crowd or are shared by it. It also files 200,000 map tiles among
  as many cars. The times under Speed were measured by hand.
- **That nobody is served below their level partway through a change,** if the hub acts in the order
  given above.
- **Memory.** The index's main tables stay as large as they were at its fullest, and later
  subscriptions use that room. Apart from those, a removal or a move frees what it no longer needs,
  so memory doesn't grow as subscribers come and go (tests/memory.tests).
- **That a hub can be released.** test/release.sh releases the example above, and a hub that makes
  every call and has to terminate, with Int subscribers and with Text ones. slow/publish.sh checks
  that publishing gives no warning, and releases hubs that use the published copy and rely on its
  claims. It takes minutes, so `stet test --scripts` doesn't run it.
- **The words of a `PatternError`,** and `Change.is_empty`.
- **That a caller can only make a pattern with `parse`,** which the proof of printing relies on.
  test/forged_pattern.sh checks that the compiler refuses the other ways.

The tests also compare the index with a plain model (tests/model.tests) on generated changes. Some use a
small world, in which every topic is tried. Those in tests/large_world.tests use any literals, and
stems of dozens of segments.
