#!/bin/sh
# Times the fits of two million cells. A .stet script wouldn't be optimized, so this builds one.
set -e
folder=$(mktemp -d)
trap 'rm -rf "$folder"' EXIT
stet build bench/large_fits.stet -o "$folder/large_fits"
"$folder/large_fits"
