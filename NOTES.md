# Notes

## Open questions
None.

## Rules that must always hold
1. A lookup returns everyone who has a pattern that matches the topic, and nobody else. Each is
   returned once, at the highest level of its own subscriptions that match.
2. The segments that come with a match are the ones that its wildcards stood for.
3. No pattern is listed twice, among a recipient's matches or by `patterns_of`.
4. A subscription's level is 0, 1 or 2, and a filed pattern's is the highest among its subscribers.
   It's a covering pattern unless one other covers it at a level at least as high. Of `#` and `+/#`,
   only the one with the higher level is kept, and `#` at equal levels.
5. For every topic, the highest level among the covering patterns that match it is the highest among
   the subscriptions that do. So a hub that forwards only those misses no message, serves nobody below
   their level, and fetches nothing that nobody wants, or at a higher level than anybody wants.
6. The source is told exactly what happened to the covering patterns: which appeared, which stayed at
   a new level, and which disappeared. No pattern is in two of those, and nothing that stayed the same
   is in any. A move tells it nothing, so a move leaves them and their levels as they were.
7. A hub that starts what appeared, then asks for the changed levels, and then stops what disappeared,
   serves nobody below their level partway.
8. One subscriber's change never touches another's subscriptions, and a move touches only its two ids'.
9. After a move to another id, the new id gets every message that either would have got, at the higher
   of their levels for it, and the old id gets none.
10. A pattern prints as the text that it was parsed from, since that's what a hub sends its source.
11. A call doesn't pay for a crowd that it leaves alone. An empty change, and a move of each pattern,
    visit neither the pattern's other subscribers nor the patterns that it covers. A `+` doesn't visit
    the branches that it stands for if some literal after it follows few different beginnings, however
    many patterns have that literal, and whichever were filed first.
12. Memory is bounded by the most that was filed at one time, however many have come and gone.
13. A hub can ship with the package. It can be released, whichever of the documented calls it makes,
    even if it has to terminate, and it can rely on the claims of a published copy that it trusts.
    Publishing that copy gives no warning.

## Other rules
- Subscribing again with no level sets it to 0. Subscribing again at the same level, or ending a
  subscription that doesn't exist, changes nothing and returns an empty change.
- Subscriptions aren't counted, so one `unsubscribe` ends a repeated one, or one that a move merged.
- Recipients, and the patterns in a set or from `patterns_of`, come in no promised order.
- A `PatternError` holds the first faulty segment's position counted from 0, and its message counts
  from 1.
