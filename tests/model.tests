// A plain version of the spec, which the tests compare the package with. It works on text, and
// calls nothing of the package's.

// Returns what each `+` stood for and what a `#` did, or none if the pattern doesn't match.
pub fn captures(pattern: Str, topic: Str) -> (List<Text>, List<Text>)? {
  var singles = List<Text>(), unread = Deque<Text>()
  for segment in topic.split('/') { unread.push_back(segment) }
  for wanted in pattern.split('/') {
    if wanted == "#" { return (singles, unread.map(segment => segment)) }
    segment = try unread.pop_front()
    if wanted == "+" { singles.push(segment) } else if wanted != segment { return none }
  }

  if unread.is_empty() { (singles, []) } else { none }
}

pub fn matches(pattern: Str, topic: Str) -> Bool { captures(pattern, topic) is not none }

// Sorts the patterns that match one topic, by the rule in README.md.
pub fn most_specific_first(matching: [Text]) -> List<Text> {
  matching.sorted_by(pattern => {
    stem = pattern.split('/').filter(part => part != "#")
    (-stem.size, pattern.ends_with("#"), stem.map(part => part == "+"))
  })
}

// Every text of one to `longest` segments from an alphabet.
fn texts(alphabet: [Text], longest: Int) -> List<Text> {
  if longest == 1 { return copy alphabet }
  tails = texts(alphabet, longest - 1)
  alphabet + alphabet.flat_map(head => tails.map(tail => "{head}/{tail}"))
}

// A small world, in which patterns often overlap. Its topics go a segment deeper than its patterns,
// and have a segment that no pattern names, so they tell apart any two patterns that differ.
const stems = texts(["a", "", "+"], 3)
pub const patterns: List<Text> = stems + stems.map(stem => "{stem}/#") + ["#"]
pub const topics: List<Text> = texts(["a", "", "+"], 4)

// Turns a generated number into one of those patterns.
pub fn pattern(pick: u8) -> Str { patterns[Int(pick) % patterns.size] }

const topics_of = Map.of(
  patterns,
  pattern => (copy pattern, Set.of(topics.filter(topic => matches(pattern, topic)))),
)

// Says whether one of the small world's patterns covers another, by comparing their topics.
pub fn covers(wide: Str, narrow: Str) -> Bool {
  topics_of[wide].has_all(topics_of[narrow]) and not (wide == "+/#" and narrow == "#")
}

// Each pattern's level.
pub type Levels = Map<Text, Int>

// Whether one filed pattern keeps another from being a covering one, given whether it covers it.
pub fn displaces(filed: Levels, wide: Str, narrow: Str, is_cover: Bool) -> Bool {
  if wide == "+/#" and narrow == "#" { return filed[wide] > filed[narrow] }
  wide != narrow and is_cover and filed[wide] >= filed[narrow]
}

// Returns those of the patterns that no other one covers.
pub fn covering(filed: Set<Text>) -> Set<Text> {
  filed.filter(narrow => not filed.any(wide => wide != narrow and covers(wide, narrow)))
}

// Returns those of the patterns that no other one displaces, with their levels.
pub fn covering_levels(filed: Levels) -> Levels {
  filed.filter(
    (narrow, _) => not filed.any((wide, _) => displaces(filed, wide, narrow, covers(wide, narrow)))
  )
}

// Returns the highest level at which the patterns match each of the small world's topics.
pub fn topic_levels(filed: Levels) -> Map<Text, Int> {
  highest(
    filed.entry_list()
      .flat_map(entry => topics_of[entry.key].map(topic => (copy topic, entry.value)))
  )
}

// Keeps the highest of the levels that each text comes with.
pub fn highest(pairs: [(Text, Int)]) -> Map<Text, Int> {
  var levels = Map<Text, Int>()
  for (text, level) in pairs { levels[text] = max(level, levels.get(text) else level) }
  levels
}

// Gives one id's subscriptions to another, and returns how many left it. Of two that then have the
// same id and pattern, the higher stays.
pub fn move<Id: Key + Copy + Owned, L: Ordered + Plain>(
  edit filed: Map<(Id, Text), L>,
  from: Id,
  to: Id,
) -> Int {
  lowest_first = filed.entry_list().sorted_by(entry => entry.value)
  filed.clear()
  var moved = 0
  for entry in lowest_first {
    (id, text) = entry.key
    owner = if id == from { to } else { id }
    filed[(owner, text)] = entry.value
    if owner != id { moved += 1 }
  }

  moved
}

// Returns the small world's topics that any of the patterns match.
pub fn topics_matching(filed: Set<Text>) -> Set<Text> {
  var matched = Set<Text>()
  for text in filed { matched.add_all(topics_of[text]) }
  matched
}

// Returns topics of a pattern, which only a pattern that covers it can match all of. No literal is
// a "+", so that stands for any segment. A remainder is tried as no segments, as one and as two.
pub fn telling_topics(pattern: Str) -> List<Text> {
  if pattern == "#" { return ["+", "+/+"] }
  stem = pattern.strip_suffix("/#") else return [pattern]
  [stem, "{stem}/+", "{stem}/+/+"]
}

// Like `covers`, for patterns from outside the small world too.
pub fn covers_any_size(wide: Str, narrow: Str) -> Bool {
  telling_topics(narrow).all(topic => matches(wide, topic))
    and not (wide == "+/#" and narrow == "#")
}

pub fn covering_any_size(filed: Levels) -> Levels {
  filed.filter(
    (narrow, _) => not filed.any(
      (wide, _) => displaces(filed, wide, narrow, covers_any_size(wide, narrow))
    )
  )
}

test "a few telling topics settle what all the small world's topics do" {
  for wide in patterns {
    for narrow in patterns { expect covers_any_size(wide, narrow) == covers(wide, narrow) }
  }
}
