# Reviews

## 2027-01-06, at 47ccc7a

### Bug: a hub that calls `lookup` or `move_subscriptions` can't be released
**Input.** Run `stet new hub tool`, and in it `stet add PATH_TO_THIS_FOLDER hub/topics`. Remove the
starter's test/ and the files in src/, save README.md's example as src/main.stet, and run
`stet release`. This was with stet 20270105-b000e3838.

**The right answer** is a release in out/main. SPEC.md asks for a package that other programs import,
README.md says to use it this way, and `stet release` is how a Stet program is shipped.

**What it did.** The hub's `stet build`, `stet test`, `stet prove` and `stet prove deps` pass, but
the release exits with 1:
```text
deps/hub.topics/topics.stet:345:31: error: unproved: This index may be out of range, and `must only panic explicitly` covers it. This is in package `hub/topics`. Its author needs to fix it.
FAILED: 1 error. Nothing was built.
```
- A hub that calls just `subscribe` and `move_subscriptions` gets the same error at audience.stet:66
  and topics.stet:256. One that calls just `subscribe` and `unsubscribe_all` is released.
- It happens with Int and with Text subscribers, and with no `must` line in the hub. A hub that says
  `must terminate` is also refused for the loop at trie.stet:285, which README.md says is proved to end.
- For `lookup` it isn't new: the README's example fails the same way at c253028, 13f6618 and 9b0fa77.

### Tried, with no bug found
All of this went through a separate program that added the package.
- 270,000 random calls, compared with a model written apart from the project's: changes, covering
  levels, moves, `patterns_of`, captures, the order of matches, and service partway through a change.
  They used nine types of subscriber, copies of the index, and segments that were empty, blank, NUL,
  accented or began with `$`. Topics also had `+` and `#`.
- 300,000 reconnections among a crowd that shares `#`, at 18 sizes from 49,151 to 131,073, in case
  a full table made them slow. Each size took about 0.1 s.
- The ticket's archiver among 200,000 devices: its move took 34 µs. Merging all the devices into one
  id took 0.08 s, and calls were quick again once everyone had left.
- Patterns and topics of 300,000 segments or more, keys that might hash alike, and a grid of 202,500
  patterns like `+/f1/s2`: each took 1 s or less. Filing all 65,536 mixes of `a` and `+` in 16
  segments, narrowest first, took 13 s.

### For the owner to decide
- **A move can undo a client's lower level.** c1 has `a` at 2, and the client reconnects as c2 and
  subscribes to `a` at 0. After the move, c2 gets `a` at 2. With the levels the other way round it's
  also 2, and not "the level that it had". NOTES.md has the open question.
- **`change.level_of(pattern)` panics for a pattern that disappeared,** as README.md warns. A hub that
  logs a level for all three sets of a change stops at the first pattern that disappears.

These are as they were when the ticket on levels accepted them:
- Filing `#` has the hub stop `$SYS/load`, which an MQTT source would then no longer send.
- One lookup of a 64 KB topic that matches 256 patterns ending in `#` takes 330 MB.
- A `--dev` build takes 130 s to file 200,000 devices, where `stet build` takes 0.3 s.

## 2027-01-07, at e29f3d9

No new bug was found. The one above is still there: README.md's example can't be released.

### For the owner to decide
- **Filing patterns whose literals are all common can take minutes.** 200,000 cars each subscribe to
  `cars/vN/#`. Then 200,000 clients each subscribe to one map tile, as in `cars/+/3/0/1/2/2/0/1/3/2`
  (the client's number as nine digits in base 4, lowest first). No pattern covers any other.
  - Under `stet build`, the tiles took 341 s to file. With 100,000 of each they took 53 s, and with
    50,000, 11 s. Filing the tiles before the cars gives the same index in 2 s.
  - In either order, ending one tile's subscription then takes about 8 ms. So one core can serve only
    about 125 of those a second.
  - It isn't counted as a bug, since Speed in README.md describes this search, and the ticket on levels
    accepted the documented costs. But that ticket also says that changes "don't slow down with
    patterns that don't fit them", and README.md's slow examples, `#` and `+/+/smoke`, are patterns
    that cover many. test/costs.sh only tries a `+` across a crowd with a literal that's rare.
- **`stet publish` passes, but with a warning:** programs that trust the package "will have to prove
  the claims that they rely on", because of a `malformed-claim` at trie.stet:176. Whoever fixes the
  release bug may want to try a published copy too.

### Tried, with no bug found
All of this went through a separate program that added the package.
- **Several callers at once.** Four cores shared one index behind a locked port, for 2 million random
  rounds, with some requests panicking while they held a lookup's answer. Each core's lookups and moves
  agreed with a model, and a source that followed only the changes held just the covering levels.
  A million parallel lookups of one topic all found as many recipients.
- **JavaScript and Wasm builds** of a small wrapper. Each agreed with a model that finds covers by
  trying topics, over 102,000 random steps. Segments and ids included `__proto__`, `wildcard`, a
  byte order mark, an emoji and both spellings of `é`. Times grew about in step with the index, up to
  200,000 devices.
- **A hub that runs for long.** With 20,000 clients reconnecting under new ids and patterns, the peak
  was 40 MB after 200,000 reconnections, 41 MB after 2 million, and 42 MB after 200 s of them. Using
  one slot of std's IdMap, which holds the trie's nodes, 2^32 times didn't bring its first id back.
- **Moves just after a crowd's table had shrunk,** at 49 sizes from 8,189 to 16,387. 100,000 moves and
  100,000 short visits took at most 68 ms.
- **A released hub** that makes no lookups or moves. It's as quick as under `stet build`.
- **What a caller can reach.** Editing a returned match, or a copy of a stem or of the covering set,
  left the index as it was. `Level.of` and catching a `PatternError` work from outside, as do a hub's
  own modules named `pattern`, `cover`, `trie` and `level`, and a `Pattern` or an empty record as
  the subscriber.
