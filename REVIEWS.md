# Reviews

## 2027-01-06, at 47ccc7a

### Bug: a hub that calls `lookup` or `move_subscriptions` can't be released
**Input.** Run `stet new hub tool`, and in it `stet add PATH_TO_THIS_FOLDER hub/topics`. Remove the
starter's test/ and the files in src/, save README.md's example as src/main.stet, and run
`stet release`. This was with stet 20270105-b000e3838.

**The right answer** is a release in out/main. SPEC.md asks for a package that other programs import,
README.md says to use it this way, and `stet release` is how a Stet program is shipped.

**What it did.** The hub's `stet build`, `stet test`, `stet prove` and `stet prove deps` pass, but
the release exits with 1:
```text
deps/hub.topics/topics.stet:345:31: error: unproved: This index may be out of range, and `must only panic explicitly` covers it. This is in package `hub/topics`. Its author needs to fix it.
FAILED: 1 error. Nothing was built.
```
- A hub that calls just `subscribe` and `move_subscriptions` gets the same error at audience.stet:66
  and topics.stet:256. One that calls just `subscribe` and `unsubscribe_all` is released.
- It happens with Int and with Text subscribers, and with no `must` line in the hub. A hub that says
  `must terminate` is also refused for the loop at trie.stet:285, which README.md says is proved to end.
- For `lookup` it isn't new: the README's example fails the same way at c253028, 13f6618 and 9b0fa77.

### Tried, with no bug found
All of this went through a separate program that added the package.
- 270,000 random calls, compared with a model written apart from the project's: changes, covering
  levels, moves, `patterns_of`, captures, the order of matches, and service partway through a change.
  They used nine types of subscriber, copies of the index, and segments that were empty, blank, NUL,
  accented or began with `$`. Topics also had `+` and `#`.
- 300,000 reconnections among a crowd that shares `#`, at 18 sizes from 49,151 to 131,073, in case
  a full table made them slow. Each size took about 0.1 s.
- The ticket's archiver among 200,000 devices: its move took 34 µs. Merging all the devices into one
  id took 0.08 s, and calls were quick again once everyone had left.
- Patterns and topics of 300,000 segments or more, keys that might hash alike, and a grid of 202,500
  patterns like `+/f1/s2`: each took 1 s or less. Filing all 65,536 mixes of `a` and `+` in 16
  segments, narrowest first, took 13 s.

### For the owner to decide
- **A move can undo a client's lower level.** c1 has `a` at 2, and the client reconnects as c2 and
  subscribes to `a` at 0. After the move, c2 gets `a` at 2. With the levels the other way round it's
  also 2, and not "the level that it had". NOTES.md has the open question.
- **`change.level_of(pattern)` panics for a pattern that disappeared,** as README.md warns. A hub that
  logs a level for all three sets of a change stops at the first pattern that disappears.

These are as they were when the ticket on levels accepted them:
- Filing `#` has the hub stop `$SYS/load`, which an MQTT source would then no longer send.
- One lookup of a 64 KB topic that matches 256 patterns ending in `#` takes 330 MB.
- A `--dev` build takes 130 s to file 200,000 devices, where `stet build` takes 0.3 s.
