import ./model

fn trie_of(texts: [Text]) -> Trie {
  var trie = Trie.new()
  for text in texts { trie.add(Pattern.parse(text)) }
  trie
}

fn texts_of(patterns: [Pattern]) -> List<Text> { patterns.map(pattern => pattern.text()) }

test "the most specific pattern comes first, whatever order they were added in" {
  order: List<Text> = ["a/b", "a/+", "+/b", "+/+", "a/b/#", "a/+/#", "+/b/#", "a/#", "+/#", "#"]
  trie = trie_of(if each(true, false) { order } else { order.sorted() })
  expect texts_of(trie.patterns_covering(Pattern.parse("a/b"))) == order
}

test "a search finds each covering pattern once" {
  trie = trie_of(model.patterns + model.patterns)
  for text in model.patterns {
    expected = model.patterns.filter(wide => model.covers(wide, text))
    expect texts_of(trie.patterns_covering(Pattern.parse(text))).sorted() == expected.sorted()
  }
}
