import ./tests/model

test "a pattern has literals, wildcards and perhaps a remainder" {
  pattern = Pattern.parse("plant/+/boiler/#")
  expect pattern.stem.value == [:literal("plant"), :wildcard, :literal("boiler")]
  expect pattern.has_remainder and not Pattern.parse("plant").has_remainder
}

test "a pattern prints as it was written" {
  text = each("", "/", "#", "+", "/#", "+/#", "a//b/", " a /+/é/#")
  expect "{Pattern.parse(text)}" == text
}

test "any text is refused or prints as it was written" (text: Text) {
  pattern = Pattern.parse(text) catch _ {
    expect text.has('+') or text.has('#')
    return
  }

  expect pattern.text() == text
}

test "a literal is printed byte for byte, wherever it stands" {
  literal = each("Ab", " ", "\t\n", "\0", "\"\\", "\{x}", "%2F", "..", "$SYS", "e\u{301}", "🔥")
  text = each("{literal}", "+/{literal}/#", "{literal}//{literal}", literal.repeat(1000))
  expect "{Pattern.parse(text)}" == text
}

test "a wildcard has to be a whole segment" {
  expect Pattern.parse(
    each("a/b+", "a/+b", "a/b#", "a/##", "+/++/c")
  ) fails :wildcard_inside_segment(1)
}

test "nothing can follow a remainder" {
  expect Pattern.parse(each("a/#/b", "a/#/", "+/#/#")) fails :remainder_not_last(1)
}

fn complaint_about(text: Str) -> Text? {
  _ = Pattern.parse(text) catch e { return "{e}" }
  none
}

test "of two faults, the first is reported" {
  expect complaint_about("a+/#/b") == "segment 1 has a + or a # beside other text"
  expect complaint_about("#/a+") == "segment 1 is a #, which can only come last"
  expect complaint_about("a/#/b#") == "segment 2 is a #, which can only come last"
}

expect "{PatternError.remainder_not_last(0)}" == "segment 1 is a #, which can only come last"
expect "{PatternError.wildcard_inside_segment(1)}" == "segment 2 has a + or a # beside other text"
expect Set.of([Pattern.parse("a/+"), Pattern.parse("a/+"), Pattern.parse("a/+/#")]).size == 2

test "a remainder can be any number of segments, or none" {
  pattern = Pattern.parse("a/#")
  expect pattern.matches(each("a", "a/", "a/b", "a/b/c"))
  expect not pattern.matches(each("", "ab", "b/a", "A"))
}

test "a wildcard is exactly one segment, which may be empty" {
  pattern = Pattern.parse("a/+")
  expect pattern.matches(each("a/b", "a/", "a/+", "a/#"))
  expect not pattern.matches(each("a", "a/b/", "a/b/c"))
}

expect not Pattern.parse("a/b").matches(each("a/+", "a/#", "#"))
expect Pattern.parse("#").covers(Pattern.parse("+/#"))
expect not Pattern.parse("+/#").covers(Pattern.parse("#"))

test "matching and covering agree with the model, for every small pattern" {
  for text in model.patterns {
    pattern = Pattern.parse(text)
    for topic in model.topics { expect pattern.matches(topic) == model.matches(text, topic) }
    for other in model.patterns {
      expect pattern.covers(Pattern.parse(other)) == model.covers(text, other)
    }
  }
}
