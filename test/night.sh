#!/bin/sh
# Runs a whole election night through an optimized build. The checksum covers every answer, and came
# from the earlier table, which had a hash slot and a chain of versions for each count.
set -eu

folder=$(mktemp -d)
trap 'rm -rf "$folder"' EXIT
stet build bench/night.stet -o "$folder/night"
test "$("$folder/night" 1)" = "checksum 18176912334514041134"
