#!/bin/sh
set -e
# In a large plant, an ordinary request takes under a millisecond, even when every tie is busy.

scratch=$(mktemp -d)
trap 'rm -rf "$scratch"' EXIT
stet build bench/main.stet -o "$scratch/bench"
"$scratch/bench"
