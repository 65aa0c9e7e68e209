# Notes

## Open questions
SPEC.md leaves these open. Each has the answer that the package gives today.

- **Can the remainder be nothing?** Yes, as in MQTT: `a/#` matches the topic `a`.
- **Whose wildcards are returned when several of a subscriber's patterns match?** Those of every one.
  The subscriber is returned once, with a list of its matches.
- **What if two patterns cover each other?** Read literally, the spec would drop both, and lose their
  topics. Only `#` and `+/#` do, since every topic has a segment. If both are filed, `#` is kept.

## Rules that must always hold
1. A lookup returns everyone who has a pattern that matches the topic, and nobody else.
2. A subscriber is returned once, however many of its patterns match.
3. The segments that come with a match are the ones that its wildcards stood for.
4. The covering patterns are exactly the filed patterns that no other single one covers.
5. The covering patterns match the same topics as all the filed patterns, so a hub that forwards only
   those misses no message, and gets none that nobody wants.
6. Every change reports exactly which covering patterns appeared and which disappeared.
7. One subscriber's change never touches another's subscriptions.
