#!/bin/sh
# Balances up to 100,000 routes in an optimized build, which checks that steps of one move leave
# them where one call does. balancing_work.py limits the steps' work.
set -eu

folder=$(mktemp -d)
trap 'rm -rf "$folder"' EXIT
stet build test_programs/balance_in_steps.stet -o "$folder/balance_in_steps"

# Of 10,000 routes on one core of 256, all but 40 move.
steps=$("$folder/balance_in_steps" 10000)
[ "$steps" = 9960 ] || { echo "expected 9960 steps that move a route, found $steps"; exit 1; }
"$folder/balance_in_steps" 100000
