// The rule by which one pattern keeps another from being a covering one.
//
// A pattern displaces another if it matches all of that one's topics, at a level at least as high.
// But "#" and "+/#" are twins, the only two patterns that match the very same topics. At equal
// levels each would displace the other, and a hub would forward neither. So "#" wins that tie.

import ./level { Level }
import ./pattern { Pattern, is_cover }

// `Pattern.covers` breaks the tie the same way, so "#" is the wide twin and "+/#" the narrow one.
fn wide_twin() -> Pattern { Pattern.with_remainder([]) }
fn narrow_twin() -> Pattern { Pattern.with_remainder([:wildcard]) }

// These look at a pattern's shape, since making a twin to compare it with would allocate.
fn is_wide_twin(pattern: Pattern) -> Bool { pattern.has_remainder and pattern.stem.is_empty() }

fn is_narrow_twin(pattern: Pattern) -> Bool {
  pattern.has_remainder and pattern.stem.value is [:wildcard]
}

// Whether a pattern displaces another, given that it matches all of that one's topics.
pub fn outranks(wide: Pattern, wide_level: Level, narrow: Pattern, narrow_level: Level) -> Bool {
  claim if is_as_wide(wide, narrow) {
    result == is_displaced(narrow, narrow_level, wide, wide_level)
  }

  wide != narrow
    and (wide_level > narrow_level or (wide_level == narrow_level and not is_wide_twin(narrow)))
}

// Turns "#" into "+/#", so that a search for its covers finds both twins.
pub fn narrowest_twin(pattern: Pattern) -> Pattern {
  claim every wide: Pattern { is_cover(wide, result) == is_as_wide(wide, pattern) }

  if is_wide_twin(pattern) { narrow_twin() } else { pattern }
}

// Turns "+/#" into "#", so that a search for what it covers finds both twins.
pub fn widest_twin(pattern: Pattern) -> Pattern {
  claim every narrow: Pattern { is_cover(result, narrow) == is_as_wide(pattern, narrow) }

  if is_narrow_twin(pattern) { wide_twin() } else { pattern }
}

// The claims are written in terms of these definitions, which share nothing with the code above.

// Whether one pattern matches all of another's topics. Unlike `is_cover`, it's true of "+/#" and
// "#" either way round.
pub spec fn is_as_wide(wide: Pattern, narrow: Pattern) -> Bool {
  opaque

  is_cover(wide, narrow)
    or (wide.stem.size == 1 and wide.stem[0] is :wildcard and wide.has_remainder)
}

// Whether one pattern is kept from being a covering one by another. That takes a cover whose level
// is at least as high, or for "#", a "+/#" whose level is higher.
pub spec fn is_displaced(
  narrow: Pattern,
  narrow_level: Level,
  wide: Pattern,
  wide_level: Level,
) -> Bool {
  opaque

  wide != narrow
    and ((is_cover(wide, narrow) and wide_level >= narrow_level)
      or (is_as_wide(wide, narrow) and wide_level > narrow_level))
}
