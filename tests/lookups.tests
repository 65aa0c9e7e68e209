// Worked examples of looking up a topic.

import ./helpers { hub_of }

test "in a topic, + and # are ordinary" {
  hub = hub_of([("ann", "a/+/#", 1), ("bo", "a/b/c", 2)])
  expect hub.recipients(each("a/+/#", "a/#/+")) == ["ann at 1"]
  expect hub.captures("ann", "a/+/#") == (["+"], ["#"])
  expect hub.captures("ann", "a/#/+") == (["#"], ["+"])
  expect hub.recipients("a") == []
}
