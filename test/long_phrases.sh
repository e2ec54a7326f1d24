#!/bin/sh
# Times long phrases in a built program, as README.md does. A .stet script in this folder wouldn't
# get the same build, and takes about three times as long.
set -eu

work=$(mktemp -d)
trap 'rm -rf "$work"' EXIT

stet build bench/long_phrases.stet -o "$work/long_phrases"
"$work/long_phrases"
