// Patterns, and the text that they're written in.

// One position in a pattern: some exact text, or `+`, which stands for any one segment.
pub type Segment = literal(Text) | wildcard

// A pattern such as "plant/+/boiler/#". Its stem is all that comes before a final `#`.
// Copies share the stem, since an index keeps each pattern in several places.
pub type Pattern { pub readonly stem: Frozen<List<Segment>>, pub readonly has_remainder: Bool }

Pattern is Equal

// Why a text isn't a pattern. The number is the faulty segment's position, counted from 0.
pub type PatternError = wildcard_inside_segment(Int) | remainder_not_last(Int)

PatternError is Shown {
  fn text(self) -> Text {
    match self {
      :wildcard_inside_segment(at) => "segment {at + 1} has a + or a # beside other text"
      :remainder_not_last(at) => "segment {at + 1} is a #, which can only come last"
    }
  }
}

// Reads segments separated by `/`, where `+` is any one segment and a final `#` is any remainder.
pub fn Pattern.parse(text: Str) -> Pattern fails PatternError {
  var stem = List<Segment>(), has_remainder = false
  for part in text.split('/') {
    if has_remainder { fail :remainder_not_last(stem.size) }

    if part == "#" {
      has_remainder = true
    } else if part == "+" {
      stem.push(:wildcard)
    } else if part.has('+') or part.has('#') {
      // Taken as a literal, a slip such as "floor#" would silently miss its messages.
      fail :wildcard_inside_segment(stem.size)
    } else {
      stem.push(:literal(part))
    }
  }

  Pattern { stem: Frozen.of(stem), has_remainder }
}

Pattern is Shown {
  // Returns the text that the pattern was parsed from.
  fn text(self) -> Text {
    var parts = @stem.map(segment => segment.spelling())
    if @has_remainder { parts.push("#") }
    parts.join("/")
  }
}

fn Segment.spelling(self) -> Str {
  match self {
    :literal(text) => text
    :wildcard => "+"
  }
}
