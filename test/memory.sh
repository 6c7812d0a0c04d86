#!/bin/sh
# Runs each feed of tests/memory_feeds.stet in a process of its own, since it checks its peak memory.
set -eu

folder=$(mktemp -d)
trap 'rm -rf "$folder"' EXIT
stet build tests/memory_feeds.stet -o "$folder/memory"
feeds=$("$folder/memory")
for feed in $feeds; do
  "$folder/memory" "$feed"
done
