#!/bin/sh
# Runs each timing program. They're built first, since a .stet script wouldn't be optimized.
set -e
folder=$(mktemp -d)
trap 'rm -rf "$folder"' EXIT
for source in bench/large_*.stet; do
  stet build "$source" -o "$folder/program"
  "$folder/program"
done
