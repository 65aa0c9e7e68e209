// Worked examples of looking up a topic.

import topics { Level }
import ./helpers { hub_of }
import ./model

test "a lookup returns the segments that the wildcards matched" {
  hub = hub_of([("ann", "+/3/+/#", 0), ("bo", "hq/4/#", 0)])
  [ann] = hub.index.lookup("hq/3/boiler/inlet/temp") else panic("only ann is interested")
  expect ann.subscriber == "ann" and ann.matches.size == 1
  expect ann.matches[0].captures == ["hq", "boiler"]
  expect ann.matches[0].remainder == ["inlet", "temp"]
}

test "no remainder isn't the same as an empty segment" {
  hub = hub_of([("ann", "a/#", 0)])
  expect hub.index.lookup("a")[0].matches[0].remainder == []
  expect hub.index.lookup("a/")[0].matches[0].remainder == [""]
}

test "a subscriber is returned once, with its most specific match first" {
  hub = hub_of([
    ("ann", "#", 0),
    ("ann", "a/b", 0),
    ("ann", "a/+", 0),
    ("ann", "a/b", 0),
    ("ann", "b", 0),
  ])
  expect hub.matches("a/b") == [["a/b", "a/+", "#"]]
}

test "a longer stem comes first, then one without a remainder, then the leftmost literal" {
  order: List<Text> = ["a/b/c", "a/+/+", "+/b/c", "+/+/+", "a/b/c/#", "a/b/#", "+/+/#", "a/#", "#"]
  filed = if each(true, false) { order } else { order.reversed() }
  hub = hub_of(filed.map(text => ("ann", text, Level(0))))
  expect hub.matches("a/b/c") == [order]
}

test "every pattern that can match a topic is returned in order" {
  topic: Text = each("a", "/", "a/a/a", "a/b/c/d", "a//b/a/c/")
  var stems: List<Text> = [""], texts: List<Text> = ["#"]
  for segment in topic.split('/') {
    stems = stems.flat_map(stem => ["{stem}{segment}/", "{stem}+/"])
    texts.append(stems.map(stem => "{stem}#"))
  }

  texts.append(stems.map(stem => Text(stem.trim_suffix("/"))))
  filed = if each(true, false) { texts } else { texts.reversed() }
  hub = hub_of(filed.map(text => ("ann", text, Level(0))))
  expect hub.matches(topic) == [model.most_specific_first(texts)]
}

test "in a topic, + and # are ordinary" {
  hub = hub_of([("ann", "a/+/#", 1), ("bo", "a/b/c", 2)])
  expect hub.recipients(each("a/+/#", "a/#/+")) == ["ann at 1"]
  expect hub.captures("ann", "a/+/#") == (["+"], ["#"])
  expect hub.captures("ann", "a/#/+") == (["#"], ["+"])
  expect hub.recipients("a") == []
}
