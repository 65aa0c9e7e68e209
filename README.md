# topics

This Stet package helps a message hub decide who should get each message.

Every message has a *topic*, such as `hq/3/smoke`, which is made of segments separated by `/`. A
subscriber says what it wants with a *pattern*, which is a topic that may have wildcards. For example,
`hq/+/smoke` matches smoke on any floor, and `hq/#` matches everything in that building. Each
subscription also has a *level* of 0, 1 or 2, which says how reliably its messages have to be
delivered.

The package keeps the subscriptions in an index, which does two jobs:
- **It finds a message's recipients.** Given a topic, it returns each interested subscriber once, with
  the segments that its wildcards matched.
- **It works out what the hub has to ask its own source for.** A hub that asks for `hq/#` needn't ask
  for `hq/3/+` at the same level too. The patterns that it does need are the *covering patterns*, and
  whenever a subscription changes, the index reports what happened to them.

## A first hub
Create a program, and add this package to it:

```sh
stet new hub tool empty
cd hub
stet add PATH_TO_THIS_FOLDER hub/topics
```

Save this as src/main.stet. It files three subscribers, prints what it would ask its source for, and
then finds the recipients of one message.

```stet
import hub/topics { Level, Pattern, TopicIndex }

fn main() {
  var index = TopicIndex<Text>.new()
  subscribe(edit index, "panel", "hq/+/smoke", 2)
  subscribe(edit index, "fan", "hq/3/+", 1)
  subscribe(edit index, "archive", "hq/#", 0)
  subscribe(edit index, "archive", "hq/#", 1)

  for recipient in index.lookup("hq/3/smoke") {
    best = recipient.matches[0]
    Console.print("{recipient.subscriber} at {recipient.level}: {best.captures} {best.remainder}")
  }
}

fn subscribe(edit index: TopicIndex<Text>, name: Text, text: Str, level: Level) {
  change = index.subscribe(name, Pattern.parse(text), level)

  // Start, then change, and stop last. In any other order, a subscriber could miss a message in
  // between, or get it below its level.
  for pattern in change.appeared { Console.print("start {pattern} at {change.level_of(pattern)}") }
  for pattern in change.changed { Console.print("change {pattern} to {change.level_of(pattern)}") }
  for pattern in change.disappeared { Console.print("stop {pattern}") }
}
```

Then `stet run src/main.stet` prints:

```text
start hq/+/smoke at 2
start hq/3/+ at 1
start hq/# at 0
change hq/# to 1
stop hq/3/+
fan at 1: ["smoke"] []
panel at 2: ["3"] []
archive at 1: [] ["3", "smoke"]
```

The hub stops asking for `hq/3/+` once it gets `hq/#` at level 1, but the fan still gets its messages.
It goes on asking for `hq/+/smoke`, since the panel needs a higher level. demo/main.stet is a slightly
larger hub.

## Topics and patterns
| In a pattern | Matches |
|-|-|
| `boiler` | Just that segment, byte for byte. A segment may be empty. |
| `+` | Any one segment. |
| `#`, only at the end | Any remainder, even none: `hq/#` matches `hq` and `hq/3/smoke`. |

Any text is a topic. The empty text is one empty segment, and `a/` is two segments. In a topic, `+`
and `#` are ordinary characters, and only a wildcard matches a segment that has one.

There's no limit on the length of a topic or a pattern, or on the number of segments or subscriptions,
so a hub with untrusted clients should set its own.

A leading `$` isn't special, as it is in MQTT. If your source is an MQTT broker, keep the patterns
that start with one in an index of their own, or the hub will ask for `#` in their place, and
miss their messages.

## Levels and covering patterns
A subscription's `Level` is 0 (at most once), 1 (at least once) or 2 (exactly once), and is 0 if you
give none. For a number from a client, `Level.of(number)` returns none if it isn't one of those.

One pattern *covers* another if it matches every topic that the other does. A pattern's level is the
highest among its subscribers, and it's a covering pattern unless one other covers it at a level at
least as high, which *displaces* it. So a narrow pattern stays beside a wider one whose level is
lower, and never raises it.

Only `#` and `+/#` match the very same topics, and there `#` counts as the cover. If both are filed,
the one with the higher level is kept as a covering pattern, and at equal levels that's `#`.

## Calls
A subscriber is any value that can be a Map's key and owns its data, such as an Int or a Text.

| Call | What it does |
|-|-|
| `Pattern.parse(text)` | Reads a pattern. It fails with a `PatternError` for one like `a/#/b` or `floor+`. |
| `pattern.matches(topic)`, `pattern.covers(other)` | Test one pattern, with no index. |
| `index.subscribe(subscriber, pattern, level = 0)` | Files a subscription or replaces its level, and returns a `Change`. |
| `index.unsubscribe(subscriber, pattern)` | Ends one, and returns a `Change`. |
| `index.unsubscribe_all(subscriber)` | Ends all of a subscriber's, and returns the net `Change`. |
| `index.move_subscriptions(from, to)` | Moves all of one id's to another, and returns how many left the old id. |
| `index.lookup(topic)` | Returns a `Recipient` for each interested subscriber. |
| `index.covering()` | Returns the set of covering patterns. |
| `index.covering_levels()` | Returns a new Map from each covering pattern to its level. |
| `index.level_of(subscriber, pattern)` | Returns a subscription's level, or none if there's no such subscription. |
| `index.is_subscribed(subscriber, pattern)`, `index.patterns_of(subscriber)` | Say what's filed. |

A `Change` has three sets of covering patterns, and no pattern is in two: those that `appeared`, those
that stayed but whose level `changed`, and those that `disappeared`. Act on them in that order.
`change.level_of(pattern)` is the new level of one that appeared or changed, and panics for any other.
`change.is_empty()` is true if all three sets are empty.

A `Recipient` has the `subscriber`, the `level` to deliver at, which is the highest of its own
subscriptions that matched, and its `matches`, with one for each of those. A match has the `pattern`,
the `captures` of its `+`s, and the `remainder` that its `#` matched.

The most specific match comes first. That's the one with the most segments before any `#`. In a tie,
one without a `#` comes first, and after that the one whose literal segments are further left. So the
matches for `a/b` come in the order `a/b`, `a/+`, `+/b`, `a/b/#`, `a/#`, `#`.

## Moving to a new id
When a client reconnects under a new id, call `index.move_subscriptions(old_id, new_id)`. Each
subscription becomes the new id's at the level that it had, and the old id is left with none. The
covering patterns and their levels don't change, so there's nothing to tell your source.

The new id keeps any patterns that it already has. One that both ids have is counted as moved, and
becomes one subscription at the higher of their levels. For the lower one, `subscribe` after the move.
Moving from an id that has none, or from an id to itself, does nothing and returns 0.

## Speed
Most calls take about as long in a large index as in a small one. A lookup follows only the branches
of the index that fit its topic. Subscribing or unsubscribing costs about the same however many share
the pattern, and `unsubscribe_all` costs that for each of the subscriber's patterns. A move's cost goes
with the number moved, however many patterns they cover and however many share them.

A call does more work when its pattern appears, disappears or changes level as a covering one, since
it then searches for the patterns that it covers, at any level. That can be slow in two ways.

**The pattern may cover many others.** The cost of `#` or `+/+/smoke` grows with how many those are.
Removing or lowering such a pattern also costs a lookup for each one that it displaced.

**The search may have to try many branches, even if it finds nothing.** That only happens if a `+`
stands for many branches, and every literal after it is on many branches too. A literal's branches are
the different beginnings that it follows in that position, however many patterns go on from them. Say
that many cars each have `cars/vN/#`, and many trucks each have `trucks/tN/cmd`:
- `cars/+/cmd` is slow, since `cmd` follows every truck. So is `cars/+`, which has no literal to go by.
  Among 200,000 of each, either takes a few milliseconds.
- A map tile like `cars/+/3/2/1` is quick among any number of cars and tiles, since its `3` only
  follows `cars/+`.

These times were measured by hand on one core, in an index of a million subscriptions such as
bench/main.stet builds. It peaks at 850 MB, or at 950 MB if they're all at level 1 or 2.

| Call | Time |
|-|-|
| Looking up a topic | 1 µs, plus 0.04 µs for each recipient |
| Filing or removing a pattern with no wildcard | 2.5 µs |
| Filing `+/+/sensor`, which covers 10,000 patterns | 10 ms |
| Filing `#`, which covers all million | 1 s |
| Changing the level of that `#`, with the million at level 1 or 2 | 1 to 2 s |
| Making an empty change to a `#` that 100,000 share | 0.2 µs |
| Moving 100 subscriptions that cover all million | 16 µs |
| Moving a million subscriptions | 0.7 s |

Use `stet build` for a large index. Under `stet run` or `--dev`, filing a pattern takes longer the
more are filed, as std's IdMap does there. Filing 40,000 took 4.5 s that way, and 0.07 s in a build.

## What's proved
`stet prove` proves these rules for an index whose subscribers are Ints, and `stet publish` proves
them again for any type of subscriber:
- A lookup returns everyone who has a matching pattern, nobody else, and nobody twice. Each comes
  with just its patterns that match, and the segments that their wildcards stood for, and at the
  highest level of its own matching subscriptions.
- A recipient's matches come most specific first, in the order given under [Calls](#calls). None
  repeats, and a pattern always comes before any that covers it.
- Subscribing or unsubscribing files, replaces or ends just the subscriptions that the call names.
  All others stay, at the levels that they had.
- A move gives the new id the patterns of both ids, so it gets just the messages that either would
  have. Each keeps its level, or the higher one if both ids had it. The old id is left with none, and
  the call returns how many it had. Other ids' subscriptions, the covering patterns and their levels
  stay as they were. A move from an id that has none, or to the same id, changes nothing and returns 0.
- `patterns_of` lists just the subscriber's patterns, each once.
- The covering patterns and their levels follow the rule under
  [Levels and covering patterns](#levels-and-covering-patterns) exactly. So a hub that forwards them
  fetches each topic at the highest level that anyone wants it, and fetches no topic that nobody wants.
- Each `Change` is exactly the difference between the covering patterns and their levels before and
  after the call, so a hub that acts on it holds just those. No pattern is in two of its sets.
- `a.covers(b)` is true just when `a` matches all of `b`'s topics, except that `+/#` doesn't cover `#`.
- `parse` accepts just the texts whose wildcards are whole segments, with any `#` last, and returns
  the pattern that the text spells. Otherwise its error names the first faulty segment, and the fault.
- A pattern prints as the very text that it was parsed from, so parsing that gives the same pattern.

These rules are proved only for Int subscribers:
- A lookup makes one search of the index, which follows only the branches that fit its topic.
  `subscribe` and `unsubscribe` search for what their pattern covers only if that pattern is in the
  `Change` that they return.
- Every call ends, and none panics in the package's own code, unless you ask `change.level_of` about
  a pattern that didn't appear or change.

No proof rules out running out of memory, or says how long a call takes.

### Relying on the proofs in a hub
To rely on one of these rules in a hub's own proofs, put a claim on the hub's function that makes the
call, as test/support/relying.stet.in does. The hub's release then proves what it needs of the package,
which takes about half a minute. If the hub added a published copy, and its entry in package.stet ends
in `trusted`, the release assumes the package's claims instead. A hub with no claims needs neither.

A hub may say `must terminate` and `must only panic explicitly`. A file that calls the index can't say
`must not panic`, since a hub's release doesn't take the package's proof as enough for that.

## What's only tested
- **Time.** test/speed.sh times lookups, changes and moves. It fails if one is five times as slow
  among a thousand times as many patterns that don't fit it. It tries every mix of up to four
  wildcards and literals in which one literal is on few branches, even if many patterns have it. It
  also tries empty changes of level on patterns that a crowd shares, and moves of patterns that cover
  a crowd or are shared by one. It checks that `unsubscribe_all` doesn't search the branches of the
  subscriber's covered patterns, and it files 200,000 map tiles among as many cars.
- **That nobody is served below their level partway through a change,** if the hub acts in the order
  given above.
- **Memory.** The index's main tables stay as large as they were at its fullest, and later
  subscriptions use that room. Apart from those, a removal or a move frees what it no longer needs,
  so memory doesn't grow as subscribers come and go (tests/memory.tests).
- **That a hub can be released.** test/release.sh releases the example above, and a hub that makes
  every call and has to terminate, with Int subscribers and with Text ones. slow/publish.sh checks
  that publishing gives no warning, and releases hubs that use the published copy and rely on its
  claims. It takes minutes, so `stet test --scripts` doesn't run it.
- **The words of a `PatternError`,** and `Change.is_empty`.
- **That a caller can only make a pattern with `parse`,** which the proof of printing relies on.
  test/forged_pattern.sh checks that the compiler refuses the other ways.

The tests also compare the index with a plain model (tests/model.tests) on generated changes. Those in
tests/small_world.tests use so few segments that every topic can be tried. Those in
tests/large_world.tests use any literals, and patterns of dozens of segments.

To check the package, run `stet prove` and `stet test --scripts` in this folder. AGENTS.md says where
each kind of test is.
