test "a pattern has literals, wildcards and perhaps a remainder" {
  pattern = Pattern.parse("plant/+/boiler/#")
  expect pattern.stem.value == [:literal("plant"), :wildcard, :literal("boiler")]
  expect pattern.has_remainder and not Pattern.parse("plant").has_remainder
}

test "a pattern prints as it was written" {
  text = each("", "/", "#", "+", "/#", "+/#", "a//b/", " a /+/é/#")
  expect "{Pattern.parse(text)}" == text
}

test "any text is refused or prints as it was written" (text: Text) {
  pattern = Pattern.parse(text) catch _ {
    expect text.has('+') or text.has('#')
    return
  }

  expect pattern.text() == text
}

test "a wildcard has to be a whole segment" {
  expect Pattern.parse(
    each("a/b+", "a/+b", "a/b#", "a/##", "+/++/c")
  ) fails :wildcard_inside_segment(1)
}

test "nothing can follow a remainder" {
  expect Pattern.parse(each("a/#/b", "a/#/", "+/#/#")) fails :remainder_not_last(1)
}

expect "{PatternError.remainder_not_last(0)}" == "segment 1 is a #, which can only come last"
expect "{PatternError.wildcard_inside_segment(1)}" == "segment 2 has a + or a # beside other text"
expect Set.of([Pattern.parse("a/+"), Pattern.parse("a/+"), Pattern.parse("a/+/#")]).size == 2
