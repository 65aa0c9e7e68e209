import ./model

fn cover_of(texts: [Text]) -> Cover {
  var cover = Cover.new()
  for text in texts { _ = cover.add(Pattern.parse(text)) }
  cover
}

fn change(appeared: [Text] = [], disappeared: [Text] = []) -> Change {
  Change { appeared: parsed(appeared), disappeared: parsed(disappeared) }
}

fn parsed(texts: [Text]) -> Set<Pattern> { Set.of(texts.map(text => Pattern.parse(text))) }

test "a wider pattern takes the place of those that it covers, until it's removed" {
  var cover = cover_of(["a/b", "a/+", "a/b/c", "a/c/d", "+/c/d", "b"])
  wide = Pattern.parse("a/#")
  expect cover.add(wide) == change(appeared: ["a/#"], disappeared: ["a/+", "a/b/c"])
  expect cover.remove(wide) == change(appeared: ["a/+", "a/b/c"], disappeared: ["a/#"])
}

test "a pattern that several only cover together is still a covering one" {
  expect cover_of(["a/#", "+", "+/+/#"]).covering == parsed(["a/#", "+", "+/+/#"])
}

test "of the two patterns that match everything, exactly one is kept" {
  var cover = cover_of(if each(true, false) { ["#", "+/#"] } else { ["+/#", "#"] })
  expect cover.covering == parsed(["#"])
  expect cover.remove(Pattern.parse("#")) == change(appeared: ["+/#"], disappeared: ["#"])
}

type Step = add(u8) | remove(u8) | remove_filed(u8)

test "each change is the difference in the model's covering patterns" (steps: List<Step>) {
  var cover = Cover.new(), filed = Set<Text>()
  for step in steps {
    before = model.covering(filed)
    text: Text = match step {
      :remove_filed(pick) if not filed.is_empty() => filed.key_at(Int(pick) % filed.size)
      :add(pick) | :remove(pick) | :remove_filed(pick) => model.pattern(pick)
    }

    reported = if step is :add(_) {
      filed.add(text)
      cover.add(Pattern.parse(text))
    } else {
      filed.swap_remove(text)
      cover.remove(Pattern.parse(text))
    }

    after = model.covering(filed)
    expect cover.covering == parsed(after.keys())
    expect reported == change(after.difference(before).keys(), before.difference(after).keys())
    expect reported.is_empty() == (before == after)
    expect model.topics_matching(after) == model.topics_matching(filed)
  }
}
