#!/bin/sh
# Runs the busy kernel of bench/load.stet in an optimized build, to test the vector code as the
# processor runs it. Each checksum covers every answer, so no tuning may change one.
set -eu

folder=$(mktemp -d)
trap 'rm -rf "$folder"' EXIT
stet build bench/load.stet -o "$folder/load"

check() {
  found=$("$folder/load" "$1" 3 "$2")
  [ "$found" = "$3" ] || { echo "$1 cores, $2: expected $3, found $found"; exit 1; }
}

check 256 scattered 9896bc6a502f618f
check 16 scattered e6045c7a592fd80a
check 256 sticky 0d3d754e4433064b
check 16 sticky 353debd5506c0481
