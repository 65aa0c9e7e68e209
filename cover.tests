import ./tests/model

// Files these patterns, which all differ, at level 0.
fn cover_of(texts: [Text]) -> Cover {
  var cover = Cover.new()
  for text in texts { _ = cover.put(Pattern.parse(text), from: none, to: 0) }
  cover
}

fn change(appeared: [Text] = [], disappeared: [Text] = []) -> Change {
  Change { appeared: parsed(appeared), disappeared: parsed(disappeared) }
}

fn parsed(texts: [Text]) -> Set<Pattern> { Set.of(texts.map(text => Pattern.parse(text))) }

test "a wider pattern takes the place of those that it covers, until it's removed" {
  var cover = cover_of(["a/b", "a/+", "a/b/c", "a/c/d", "+/c/d", "b"])
  wide = Pattern.parse("a/#")
  expect cover.put(wide, from: none, to: 0)
    == change(appeared: ["a/#"], disappeared: ["a/+", "a/b/c"])
  expect cover.put(wide, from: 0, to: none)
    == change(appeared: ["a/+", "a/b/c"], disappeared: ["a/#"])
}

test "a pattern that several only cover together is still a covering one" {
  expect cover_of(["a/#", "+", "+/+/#"]).covering == parsed(["a/#", "+", "+/+/#"])
}

test "of the two patterns that match everything, exactly one is kept" {
  var cover = cover_of(if each(true, false) { ["#", "+/#"] } else { ["+/#", "#"] })
  expect cover.covering == parsed(["#"])
  expect cover.put(Pattern.parse("#"), from: 0, to: none)
    == change(appeared: ["+/#"], disappeared: ["#"])
}

type Step = add(u8) | remove(u8) | remove_filed(u8)

test "each change is the difference in the model's covering patterns" (steps: List<Step>) {
  var cover = Cover.new(), filed = Set<Text>()
  for step in steps {
    before = model.covering(filed)
    text: Text = match step {
      :remove_filed(pick) if not filed.is_empty() => filed.key_at(Int(pick) % filed.size)
      :add(pick) | :remove(pick) | :remove_filed(pick) => model.pattern(pick)
    }

    from: Level? = if filed.has(text) { 0 } else { none }
    to: Level? = if step is :add(_) { 0 } else { none }
    reported = cover.put(Pattern.parse(text), from, to)
    if to is none { filed.swap_remove(text) } else { filed.add(text) }

    after = model.covering(filed)
    expect cover.covering == parsed(after.keys())
    expect reported == change(after.difference(before).keys(), before.difference(after).keys())
    expect reported.is_empty() == (before == after)
    expect model.topics_matching(after) == model.topics_matching(filed)
  }
}

// Takes a pattern to a level in both the cover and the model, and compares them.
fn expect_put(edit cover: Cover, edit filed: model.Levels, text: Text, to: Level?) {
  before = model.covering_levels(filed)
  reported = cover.put(Pattern.parse(text), from: filed.get(text).map(level => Level(level)), to)
  if to is some(level) { filed[text] = level } else { filed.swap_remove(text) }

  after = model.covering_levels(filed)
  asked = after.filter((other, level) => before.get(other) != level)
  expect cover.covering == parsed(after.keys())
  expect reported.appeared == parsed(asked.keys().filter(other => not before.has(other)))
  expect reported.changed == parsed(asked.keys().filter(other => before.has(other)))
  expect reported.disappeared == parsed(before.keys().filter(other => not after.has(other)))
  for other, level in asked { expect reported.level_of(Pattern.parse(other)) == level }
  expect reported.is_empty() == (before == after)
}

test "each change of level is the difference in the model's covering patterns" (
  steps: List<(u8, Bool, Level?)>,
) {
  var cover = Cover.new(), filed = model.Levels()
  for (pick, is_filed, to) in steps {
    text: Text = if is_filed and not filed.is_empty() {
      filed.key_at(Int(pick) % filed.size)
    } else {
      model.pattern(pick)
    }

    expect_put(edit cover, edit filed, text, to)
  }

  expect model.topic_levels(model.covering_levels(filed)) == model.topic_levels(filed)
}

test "each change of one level agrees with the model, wherever the twins and two others stand" {
  texts: List<Text> = ["#", "+/#", "a/#", "a"]
  levels: List<Level?> = [none, 0, 1, 2]
  var cover = Cover.new(), filed = model.Levels()
  for text in texts { expect_put(edit cover, edit filed, text, levels[each(0..4)]) }
  for text in texts {
    for to in levels {
      var changed = copy cover, changed_model = copy filed
      expect_put(edit changed, edit changed_model, text, to)
    }
  }
}
