#!/bin/sh
# Runs 100,000 routes through an optimized build, which checks its own answers.
set -eu

folder=$(mktemp -d)
trap 'rm -rf "$folder"' EXIT
stet build test_programs/many_routes.stet -o "$folder/many_routes"
"$folder/many_routes" 100000
