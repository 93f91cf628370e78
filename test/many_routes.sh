#!/bin/sh
# Runs up to 100,000 routes through optimized builds, which check their own answers.
set -eu

folder=$(mktemp -d)
trap 'rm -rf "$folder"' EXIT
stet build bench/many_routes.stet -o "$folder/many_routes"
"$folder/many_routes" 100000

# Of 10,000 routes on one core of 256, all but 40 move. test/steps.py limits the steps' work.
stet build bench/steps.stet -o "$folder/steps"
steps=$("$folder/steps" 10000)
[ "$steps" = 9960 ] || { echo "expected 9960 steps that move a route, found $steps"; exit 1; }
"$folder/steps" 100000
