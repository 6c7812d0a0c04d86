#!/bin/sh
# Runs each of bench/memory.stet's feeds in a process of its own, since it checks its peak memory.
set -eu

folder=$(mktemp -d)
trap 'rm -rf "$folder"' EXIT
stet build bench/memory.stet -o "$folder/memory"
feeds=$("$folder/memory")
for feed in $feeds; do
  "$folder/memory" "$feed"
done
