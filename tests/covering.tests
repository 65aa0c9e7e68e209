// Worked examples of which patterns are covering ones.

import ./helpers { Hub, described, hub_of }

test "empty segments count" {
  var hub = Hub {}
  expect hub.subscribe("ann", "", 1) == ["start  at 1"]
  expect hub.subscribe("bo", "/", 2) == ["start / at 2"]
  expect hub.subscribe("cy", "+", 1) == ["start + at 1", "stop "]
  expect hub.subscribe("di", "/#", 2) == ["start /# at 2", "stop /"]
  expect hub.recipients("") == ["ann at 1", "cy at 1", "di at 2"]
  expect hub.captures("cy", "") == ([""], []) and hub.captures("di", "") == ([], [])
  expect hub.recipients("/") == ["bo at 2", "di at 2"]
  expect hub.captures("di", "/") == ([], [""])
  expect described(hub.index.unsubscribe_all("di")) == ["start / at 2", "stop /#"]
}

test "a leading $ isn't special" {
  var hub = hub_of([("ann", "$SYS/load", 1)])
  expect hub.subscribe("bo", "#", 1) == ["start # at 1", "stop $SYS/load"]
  expect hub.recipients("$SYS/load") == ["ann at 1", "bo at 1"]
  expect hub.captures("bo", "$SYS/load") == ([], ["$SYS", "load"])
  expect hub.unsubscribe("bo", "#") == ["start $SYS/load at 1", "stop #"]
}

test "of two covers that cross, each releases only what it displaced" {
  var hub = Hub {}
  expect hub.subscribe("ann", "a/+", 0) == ["start a/+ at 0"]
  expect hub.subscribe("ann", "+/b", 1) == ["start +/b at 1"]
  expect hub.subscribe("bo", "a/b", 1) == []
  expect hub.subscribe("cy", "a/c", 0) == []
  expect hub.unsubscribe("ann", "+/b") == ["start a/b at 1", "stop +/b"]
  expect hub.unsubscribe("ann", "a/+") == ["start a/c at 0", "stop a/+"]
}

test "a wildcard finds a pattern after a longer one with the same beginning has gone" {
  var hub = hub_of([
    ("ann", "x/k/1/long/tail", 0),
    ("bo", "x/k/1", 0),
    ("cy", "x/m/2", 0),
    ("di", "x/n/2", 0),
    ("ed", "y/k/1", 0),
  ])
  _ = hub.unsubscribe("ann", "x/k/1/long/tail")
  expect hub.subscribe("fay", "x/+/1/#") == ["start x/+/1/# at 0", "stop x/k/1"]
  expect hub.unsubscribe("fay", "x/+/1/#") == ["start x/k/1 at 0", "stop x/+/1/#"]
}

test "a tile with a remainder finds what it covers among the cars" {
  var hub = Hub {}
  expect hub.subscribe("ann", "cars/v1/3/0", 2) == ["start cars/v1/3/0 at 2"]
  expect hub.subscribe("bo", "cars/v2/3/0/x", 1) == ["start cars/v2/3/0/x at 1"]
  expect hub.subscribe("cy", "cars/+/3/0", 0) == ["start cars/+/3/0 at 0"]
  expect hub.subscribe("di", "cars/v3/#", 0) == ["start cars/v3/# at 0"]
  expect hub.subscribe("ed", "cars/+/3/0/#", 1)
    == ["start cars/+/3/0/# at 1", "stop cars/+/3/0", "stop cars/v2/3/0/x"]
  expect hub.unsubscribe("ed", "cars/+/3/0/#")
    == ["start cars/+/3/0 at 0", "start cars/v2/3/0/x at 1", "stop cars/+/3/0/#"]
}
