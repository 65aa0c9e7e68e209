#!/bin/sh
# Runs bench/tiles.stet. It needs `stet build`, for the same reason as test/costs.sh.
set -eu
mkdir -p tmp
stet build bench/tiles.stet -o tmp/tiles
tmp/tiles
