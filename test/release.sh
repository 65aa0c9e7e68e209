#!/bin/sh
# A hub's release checks the package again, for its own type of subscriber, and without the claims
# that `stet prove` may use here. So only releasing a hub shows that one can be.
set -eu
. test/support/hub.sh

new_hub
stet add "$package" hub/topics

echo "README.md's example"
readme_block stet > src/main.stet
release_prints "$(readme_block text)"

echo "A hub that moves, and has to terminate"
cat > src/main.stet <<'END'
must terminate

import hub/topics { Pattern, TopicIndex }

fn main() {
  var index = TopicIndex<Int>.new()
  _ = index.subscribe(1, Pattern.parse("a/#"), 1)
  Console.print("{index.move_subscriptions(1, 2)}")
}
END
release_prints 1

# A call that's added to README.md has to be added to this hub too.
every_call=$package/test/support/every_call.stet.in
for call in $(grep -oE '\.[a-z_]+\(' "$package/README.md" | sort -u); do
  grep -qF "$call" "$every_call" || { echo "$every_call never calls $call)"; exit 1; }
done

# Takes the subscribers' type, and an expression that makes one from a number n.
release_every_call() {
  echo "A hub that makes every call, with $1 subscribers"
  cp "$every_call" src/main.stet
  printf '\ntype Subscriber = %s\n\nfn client(n: Int) -> Subscriber { %s }\n' "$1" "$2" \
    >> src/main.stet
  stet build
  built=$(tmp/main)
  release_prints "$built"
}

release_every_call Int 'n'
release_every_call Text '"c{n}"'
