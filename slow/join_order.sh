#!/bin/sh
# Runs test/join_order.stet with 100,000 tasks. Run it from the package's folder.

set -eu
stet build test/join_order.stet -o tmp/join_order
tmp/join_order 100
