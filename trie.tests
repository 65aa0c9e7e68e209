import ./tests/helpers { texts_of }
import ./tests/model

fn trie_of(texts: [Text]) -> Trie {
  var trie = Trie.new()
  for text in texts { trie.add(Pattern.parse(text)) }
  trie
}

test "the most specific pattern comes first, whatever order they were added in" {
  order: List<Text> = ["a/b", "a/+", "+/b", "+/+", "a/b/#", "a/+/#", "+/b/#", "a/#", "+/#", "#"]
  trie = trie_of(if each(true, false) { order } else { order.sorted() })
  expect texts_of(trie.patterns_covering(Pattern.parse("a/b"))) == order
}

test "a search finds each covering pattern once" {
  trie = trie_of(model.patterns + model.patterns)
  for text in model.patterns {
    expected = model.patterns.filter(wide => model.covers(wide, text))
    expect texts_of(trie.patterns_covering(Pattern.parse(text))).sorted() == expected.sorted()
  }
}

test "both searches agree with the model after additions and removals" (
  added: List<u8>,
  removed: List<u8>,
) {
  var filed = Set.of(added.map(pick => Text(model.pattern(pick)))), trie = trie_of(filed.keys())
  for pick in removed + added[..added.size / 2] {
    filed.swap_remove(model.pattern(pick))
    trie.remove(Pattern.parse(model.pattern(pick)))
  }

  texts = filed.keys().sorted()
  for text in model.patterns {
    pattern = Pattern.parse(text)
    expect texts_of(trie.patterns_covering(pattern)).sorted()
      == texts.filter(other => model.covers(other, text))
    expect texts_of(trie.patterns_covered_by(pattern)).sorted()
      == texts.filter(other => model.covers(text, other))
  }

  expect trie.nodes.size() == trie_of(texts).nodes.size()

  // No node keeps the stem of a pattern that has gone.
  stems = Set.of(texts.map(text => copy Pattern.parse(text).stem.value))
  for id in trie.nodes.ids() {
    expect id == trie.root or stems.has(trie.nodes.at(id).example.value)
  }
}

test "removing every pattern leaves only the root" {
  var trie = trie_of(model.patterns)
  for text in if each(true, false) { model.patterns } else { model.patterns.reversed() } {
    trie.remove(Pattern.parse(text))
  }

  expect trie.nodes.size() == 1 and trie.nodes.at(trie.root).is_unused()
}

test "a removal frees a long stem back to where another pattern needs it" {
  (depth, shared) = (each(4, 9, 300), each(1, 3, 7, 299))
  kept = "a/".repeat(shared) + each("#", "a", "b/+")
  removed = "a/".repeat(depth) + each("#", "+/c")

  var trie = trie_of([kept, removed])
  trie.remove(Pattern.parse(removed))
  expect trie.nodes.size() == trie_of([kept]).nodes.size()
  expect texts_of(trie.patterns_covered_by(Pattern.parse("#"))) == [kept]
  trie.remove(Pattern.parse(kept))
  expect trie.nodes.size() == 1
}
