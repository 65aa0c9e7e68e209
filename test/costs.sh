#!/bin/sh
# Runs bench/costs.stet. It needs `stet build`, since the builds of tests and scripts check IdMap's
# contracts, which visit every node whenever one is added or removed.
set -eu
mkdir -p tmp
stet build bench/costs.stet -o tmp/costs
tmp/costs
