// Patterns, and the text that they're written in.

// One position in a pattern: some exact text, or `+`, which stands for any one segment.
pub type Segment = literal(Text) | wildcard

// A pattern such as "plant/+/boiler/#". Its stem is all that comes before a final `#`.
// Copies share the stem, since an index keeps each pattern in several places.
pub type Pattern { pub readonly stem: Frozen<List<Segment>>, pub readonly has_remainder: Bool }
  claim @stem.size > 0 or @has_remainder

Pattern is Equal

// Why a text isn't a pattern. The number is the faulty segment's position, counted from 0.
pub type PatternError = wildcard_inside_segment(Size) | remainder_not_last(Size)

PatternError is Shown {
  fn text(self) -> Text {
    match self {
      :wildcard_inside_segment(at) => "segment {at + 1} has a + or a # beside other text"
      :remainder_not_last(at) => "segment {at + 1} is a #, which can only come last"
    }
  }
}

// Reads segments separated by `/`, where `+` is any one segment and a final `#` is any remainder.
pub fn Pattern.parse(text: Str) -> Pattern fails PatternError {
  spec parts = text.parts('/')

  claim succeeds == every at, part in parts { is_allowed(part, at == parts.size - 1) }
  claim if succeeds { spells(parts, result.stem.value, result.has_remainder) }

  // An error names the first faulty segment, and says what's wrong with it.
  claim if fails :remainder_not_last(at) { is_first_fault(parts, at) and parts[at] == "#" }
  claim if fails :wildcard_inside_segment(at) { is_first_fault(parts, at) and parts[at] != "#" }

  var stem = List<Segment>(), has_remainder = false
  for at, part in text.split('/').list() {
    invariant spells(parts[..at], stem, has_remainder)
    invariant every earlier in 0..at { is_allowed(parts[earlier], earlier == at - 1) }

    if has_remainder { fail :remainder_not_last(at - 1) }

    if part == "#" {
      has_remainder = true
    } else if part == "+" {
      stem.push(:wildcard)
    } else if part.has('+') or part.has('#') {
      // Taken as a literal, a slip such as "floor#" would silently miss its messages.
      fail :wildcard_inside_segment(at)
    } else {
      stem.push(:literal(part))
    }
  }

  Pattern { stem: Frozen.of(stem), has_remainder }
}

Pattern is Shown {
  // Returns the text that the pattern was parsed from.
  fn text(self) -> Text {
    claim result == written_parts(self).join("/")

    var parts = @stem.map(segment => segment.spelling())
    if @has_remainder { parts.push("#") }
    parts.join("/")
  }
}

fn Segment.spelling(self) -> Str {
  match self {
    :literal(text) => text
    :wildcard => "+"
  }
}

// Says whether the pattern matches a topic. In a topic, `+` and `#` are ordinary characters.
pub fn Pattern.matches(self, topic: Str) -> Bool {
  claim result == is_match(self, topic.parts('/'))

  @covers(Pattern.of_topic(topic))
}

// Says whether this pattern matches every topic that the other does. "#" and "+/#" both match all
// topics, and there only "#" covers the other, so that two patterns never cover each other.
pub fn Pattern.covers(self, other: Pattern) -> Bool {
  claim result == is_cover(self, other)

  if not @has_remainder and (other.has_remainder or @stem.size < other.stem.size) { return false }
  covers_start(@stem.value, other.stem.value)
}

// Whether one stem covers the start of another.
internal fn covers_start(wide: [Segment], narrow: [Segment]) -> Bool {
  claim result == covers_up_to(wide, narrow, wide.size)

  if wide.size > narrow.size { return false }

  for at, segment in wide {
    if segment is :literal(_) and segment != narrow[at] { return false }
  }

  true
}

// Returns the pattern that matches just this topic. It isn't for callers, since one with a literal
// `+` or `#` would print as another pattern.
internal fn Pattern.of_topic(topic: Str) -> Pattern {
  claim every wide: Pattern { is_cover(wide, result) == is_match(wide, topic.parts('/')) }

  stem = topic.split('/').map(part => Segment.literal(part))
  Pattern { stem: Frozen.of(stem), has_remainder: false }
}

// Returns the pattern that has these segments and then a `#`. It isn't for callers either.
internal fn Pattern.with_remainder(take stem: List<Segment>) -> Pattern {
  Pattern { stem: Frozen.of(stem), has_remainder: true }
}

// The package's claims are written in terms of these definitions, which are never compiled.

// Whether a pattern's text may have this part.
spec fn is_allowed(part: [u8], is_last: Bool) -> Bool {
  part == "+" or (part == "#" and is_last) or not (part.has('+') or part.has('#'))
}

// Whether this is the first of a text's parts that isn't allowed.
spec fn is_first_fault(parts: [[u8]], at: Int) -> Bool {
  0 <= at < parts.size
    and not is_allowed(parts[at], at == parts.size - 1)
    and every earlier in 0..at { is_allowed(parts[earlier], false) }
}

// Whether these parts of a text are how a pattern is written.
spec fn spells(parts: [[u8]], stem: [Segment], has_remainder: Bool) -> Bool {
  parts.size == stem.size + Int(has_remainder)
    and (not has_remainder or parts[stem.size] == "#")
    and every at, segment in stem {
      match segment {
        :wildcard => parts[at] == "+"
        :literal(text) => parts[at] == text and text != "+" and text != "#"
      }
    }
}

// The parts of a pattern's text, which go between its slashes.
pub spec fn written_parts(pattern: Pattern) -> [[u8]] {
  pattern.stem.map(segment => written_segment(segment))
    + if pattern.has_remainder { ["#"] } else { [] }
}

spec fn written_segment(segment: Segment) -> [u8] {
  if segment is :literal(text) { text } else { "+" }
}

// Whether a pattern matches the topic that has these segments.
pub spec fn is_match(pattern: Pattern, topic: [[u8]]) -> Bool {
  (if pattern.has_remainder {
    topic.size >= pattern.stem.size
  } else {
    topic.size == pattern.stem.size
  })
    and every at in 0..pattern.stem.size {
      if pattern.stem[at] is :literal(text) { text == topic[at] }
    }
}

// Whether one pattern covers another. proved.stet shows what that means for their topics.
pub spec fn is_cover(wide: Pattern, narrow: Pattern) -> Bool {
  opaque

  (if wide.has_remainder {
    narrow.stem.size >= wide.stem.size
  } else {
    narrow.stem.size == wide.stem.size and not narrow.has_remainder
  }) and covers_up_to(wide.stem, narrow.stem, wide.stem.size)
}

// Whether each of the first `count` segments is a wildcard, or is the same as the narrow one.
pub spec fn covers_up_to(wide: [Segment], narrow: [Segment], count: Int) -> Bool {
  count <= wide.size
    and count <= narrow.size
    and every at in 0..count { wide[at] is :wildcard or wide[at] == narrow[at] }
}

// Whether one pattern comes before another among a recipient's matches. It does if it has more
// segments before any `#`, or else if it alone has no `#`, or else if its literals are further
// left.
pub spec fn is_more_specific(first: Pattern, second: Pattern) -> Bool {
  if first.stem.size != second.stem.size { return first.stem.size > second.stem.size }
  if first.has_remainder != second.has_remainder { return second.has_remainder }
  has_earlier_literal(first.stem, second.stem)
}

// Whether, at the first place where two stems differ, one has a literal and the other a wildcard.
pub spec fn has_earlier_literal(first: [Segment], second: [Segment]) -> Bool {
  opaque

  any at in 0..min(first.size, second.size) {
    first[..at] == second[..at] and first[at] is :literal(_) and second[at] is :wildcard
  }
}

// Whether each pattern is more specific than all that come after it.
pub spec fn is_most_specific_first(patterns: [Pattern]) -> Bool {
  every j in 0..patterns.size {
    every i in 0..j { is_more_specific(patterns[i], patterns[j]) }
  }
}

// A pattern never comes after one that covers it. Each covers itself, so none comes twice.
pub proof fn no_cover_comes_first() {
  claim every first: Pattern, second: Pattern {
    if is_more_specific(first, second) { not is_cover(first, second) and first != second }
  }
}

// Covering is an order on patterns.
pub proof fn cover_is_an_order() {
  claim every a: Pattern { is_cover(a, a) }
  claim every a: Pattern, b: Pattern {
    if is_cover(a, b) and is_cover(b, a) { a == b }
  }

  claim every a: Pattern, b: Pattern, c: Pattern {
    if is_cover(a, b) and is_cover(b, c) { is_cover(a, c) }
  }
}
