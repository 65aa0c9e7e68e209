#!/bin/sh
# A hub's release checks the package again, for its own type of subscriber, and without the claims
# that `stet prove` may use here. So only releasing a hub shows that one can be.
set -eu
. test/support/hub.sh

new_hub
stet add "$package" hub/topics

echo "README.md's example"
readme_block stet > src/main.stet
release_prints "$(readme_block text)"

echo "A hub that moves, and has to terminate"
cat > src/main.stet <<'END'
must terminate

import hub/topics { Pattern, TopicIndex }

fn main() {
  var index = TopicIndex<Int>.new()
  _ = index.subscribe(1, Pattern.parse("a/#"), 1)
  Console.print("{index.move_subscriptions(1, 2)}")
}
END
release_prints 1
