#!/bin/sh
# Runs the programs in bench/ that fail if a call is too slow. They need `stet build`, since the
# builds of tests and scripts check IdMap's contracts, which visit every node whenever one is added
# or removed.
set -eu
mkdir -p tmp
for name in costs tiles; do
  stet build "bench/$name.stet" -o "tmp/$name"
  "tmp/$name"
done
