# Notes

## Open questions
None.

## Rules that must always hold
1. A lookup returns everyone who has a pattern that matches the topic, and nobody else.
2. A subscriber is returned once, at the highest level of its own subscriptions that match.
3. The segments that come with a match are the ones that its wildcards stood for.
4. A filed pattern's level is the highest among its subscribers. It's a covering pattern unless one
   other covers it at a level at least as high. Of `#` and `+/#`, only the one with the higher level
   is kept, and `#` at equal levels.
5. For every topic, the highest level among the covering patterns that match it is the highest among
   the subscriptions that do. So a hub that forwards only those misses no message, serves nobody below
   their level, and fetches nothing that nobody wants, or at a higher level than anybody wants.
6. Every change reports exactly which covering patterns appeared, which stayed at a new level, and
   which disappeared. No pattern is in two of those, and nothing that stayed the same is in any.
7. One subscriber's change never touches another's subscriptions, and a move touches only its two ids'.
8. No pattern is listed twice, among a recipient's matches or by `patterns_of`.
9. A pattern prints as the text that it was parsed from, since that's what a hub sends its source.
10. Memory is bounded by the most that was filed at one time, however many have come and gone.
11. A subscription's level is 0, 1 or 2.
12. A hub that starts what appeared, then asks for the changed levels, and then stops what disappeared,
    serves nobody below their level partway.
13. A program that never gives a level gets the answers of an index without levels, about as quickly.
14. Filing, replacing or ending a subscription with an empty change visits neither the pattern's other
    subscribers nor the patterns that it covers.
15. After a move to another id, the new id gets every message that either would have got, at the higher
    of their levels for it, and the old id gets none.
16. A move leaves the covering patterns and their levels as they were, since it reports no change.
17. A move's cost goes with the number moved, however many patterns they cover and however many
    subscribers share them.
18. A hub can be released, whichever of the documented calls it makes, even if it has to terminate.
19. A `+` doesn't visit the branches that it stands for if some literal after it follows few different
    beginnings, however many patterns have that literal. So filing or ending a map tile like
    `cars/+/3/2/1` costs about the same among any number of cars, whichever came first.
20. The package publishes with no warning, and a hub that trusts the published copy can rely on its
    claims.

## Other rules
- Subscribing again replaces the level, and giving none means 0 then too. Doing so at the same level,
  or ending a subscription that doesn't exist, changes nothing and returns an empty change.
  Subscriptions aren't counted, so one `unsubscribe` ends a repeated one.
- A move's count includes the patterns that the new id already had. Each of those becomes one
  subscription, which one `unsubscribe` ends.
- Any text is a topic. The empty text is one empty segment, and `a/` is two segments.
- In a topic, `+` and `#` are ordinary characters. A pattern can't name a segment that has one, so
  only a wildcard matches it.
- Of a recipient's matches, the one with more segments before any `#` comes first, then one without
  a `#`, and then the one whose literals are further left. So a pattern comes before its covers.
- Recipients, and the patterns in a set or from `patterns_of`, come in no promised order.
- A `PatternError` holds the first faulty segment's position counted from 0, and its message counts
  from 1.
