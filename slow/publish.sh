#!/bin/sh
# Publishes the package, and releases a hub that has added the published copy. Publishing proves
# the claims again for any type of subscriber, which takes minutes. Run it from the package's folder.
set -eu
. test/support/hub.sh

# Publishing writes package.proved in the folder.
cp -R "$package" "$work/topics"
cd "$work/topics"
stet publish "$work/published" topics 1.0.0 > "$work/publishing" 2>&1 || is_refused=yes
cat "$work/publishing"
[ -z "${is_refused-}" ]

# It passes even if importers can't assume the claims.
if grep -qE 'will have to prove|malformed-claim' "$work/publishing"; then
  echo "A hub that trusts this copy would have to redo the proofs."
  exit 1
fi

new_hub
printf '\nsource hub %s\n' "$work/published" >> package.stet
stet add hub/topics 1.0.0

echo "README.md's example"
readme_block stet > src/main.stet
release_prints "$(readme_block text)"

echo "A hub that relies on the claims, and proves them again"
cp "$package/test/support/relying.stet.in" src/main.stet
stet release

echo "The same hub, once it trusts the package"
sed -E 's|^package hub/topics .*|& trusted|' package.stet > "$work/trusting"
mv "$work/trusting" package.stet
stet release 2>&1 | tee "$work/report"
grep -q '^release: passed' "$work/report"
[ "$(out/main)" = '["c2"] 1' ]

# It has six claims of its own, and mustn't have had to prove any others.
grep -q '^Proved  *6 claims' "$work/report"
