#!/bin/sh
# Times dashed shapes against solid ones, in an optimized build.
set -e
folder=$(mktemp -d)
trap 'rm -rf "$folder"' EXIT
stet build bench/large_dashes.stet -o "$folder/large_dashes"
"$folder/large_dashes"
