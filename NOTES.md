# Notes

## Open questions
SPEC.md leaves these open. Each has the answer that the package gives today.

- **Can the remainder be nothing?** Yes, as in MQTT: `a/#` matches the topic `a`.
- **Whose wildcards are returned when several of a subscriber's patterns match?** Those of every one.
  The subscriber is returned once, with a list of its matches.
- **What if two patterns cover each other?** Read literally, the spec would drop both, and lose their
  topics. Only `#` and `+/#` do, since every topic has a segment. If both are filed, `#` is kept.
- **Is a topic that starts with `$` special?** No, so `#` covers `$SYS/load`. MQTT hides such topics
  from a leading wildcard, so an MQTT source that's sent only `#` would stop sending that one.
- **Should topics or patterns have a limit?** They have none. A lookup copies the rest of its topic
  for each `#` that matches, so a 64 KB topic that matched 256 such patterns took 330 MB.

## Rules that must always hold
1. A lookup returns everyone who has a pattern that matches the topic, and nobody else.
2. A subscriber is returned once, however many of its patterns match.
3. The segments that come with a match are the ones that its wildcards stood for.
4. The covering patterns are exactly the filed patterns that no other single one covers.
5. The covering patterns match the same topics as all the filed patterns, so a hub that forwards only
   those misses no message, and gets none that nobody wants.
6. Every change reports exactly which covering patterns appeared and which disappeared.
7. One subscriber's change never touches another's subscriptions.
8. No pattern is listed twice, among a recipient's matches or by `patterns_of`.
9. A pattern prints as the text that it was parsed from, since that's what a hub sends its source.
10. Memory is bounded by the most that was filed at one time, however many have come and gone.

## Other rules
- Subscribing a second time, or ending a subscription that doesn't exist, changes nothing and returns
  an empty change. Subscriptions aren't counted, so one `unsubscribe` ends a repeated one.
- Any text is a topic. The empty text is one empty segment, and `a/` is two segments.
- In a topic, `+` and `#` are ordinary characters. A pattern can't name a segment that has one, so
  only a wildcard matches it.
- Of a recipient's matches, the one with more segments before any `#` comes first, then one without
  a `#`, and then the one whose literals are further left. So a pattern comes before its covers.
- Recipients, and the patterns in a set or from `patterns_of`, come in no promised order.
- A `PatternError` holds the first faulty segment's position counted from 0, and its message counts
  from 1.
