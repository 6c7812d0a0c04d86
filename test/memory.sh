#!/bin/sh
# Runs each feed of test/memory/feeds.stet in a process of its own, since it checks its peak memory.
set -eu

folder=$(mktemp -d)
trap 'rm -rf "$folder"' EXIT
stet build test/memory/feeds.stet -o "$folder/memory"
feeds=$("$folder/memory")
for feed in $feeds; do
  "$folder/memory" "$feed"
done
