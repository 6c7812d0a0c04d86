#!/bin/sh
# Runs a whole election night through an optimized build. The checksum covers every answer, and came
# from an earlier version of the table.
set -eu

folder=$(mktemp -d)
trap 'rm -rf "$folder"' EXIT
stet build bench/night.stet -o "$folder/night"
test "$("$folder/night" 1)" = "checksum 13204546449620761404"
