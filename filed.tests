import ./tests/model

test "a pattern is displaced by a cover at its level or above, and # by a higher +/#" {
  (wide_level, narrow_level): (Level, Level) = (each(0, 1, 2), each(0, 1, 2))
  for wide in model.patterns {
    var filed = Filed.new()
    filed.put(Pattern.parse(wide), from: none, to: wide_level)
    for narrow in model.patterns {
      levels = Map.of_pairs([(wide, Int(wide_level)), (narrow, Int(narrow_level))])
      expect filed.displaces(Pattern.parse(narrow), narrow_level)
        == model.displaces(levels, wide, narrow, model.covers(wide, narrow))
    }
  }
}

test "each of the two patterns that match everything is within the other" {
  var filed = Filed.new()
  for text in ["#", "+/#", "a"] { filed.put(Pattern.parse(text), from: none, to: 0) }
  expect filed.within(Pattern.parse(each("#", "+/#"))).size == 3
  expect filed.within(Pattern.parse("+")) == [Pattern.parse("a")]
}

test "nothing is kept for a pattern at level 0, or for one that has gone" {
  var filed = Filed.new()
  pattern = Pattern.parse("a/+")
  filed.put(pattern, from: none, to: 2)
  expect filed.level_of(pattern) == 2
  filed.put(pattern, from: 2, to: if each(true, false) { 0 } else { none })
  expect filed.nonzero_levels.is_empty()
}
