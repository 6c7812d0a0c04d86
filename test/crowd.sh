#!/bin/sh
# Opens a million snapshots by number. This needs an optimized build, since a development one checks
# all of an IdMap's slots at each change.
set -eu

folder=$(mktemp -d)
trap 'rm -rf "$folder"' EXIT
stet build bench/crowd.stet -o "$folder/crowd"
"$folder/crowd"
