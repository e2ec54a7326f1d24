#!/bin/sh
# Checks that callers get just the functions that README.md describes. An exported type brings all
# of its `pub` methods along, so a helper on one has to be `internal`.
set -eu

expected='interval_class plan plan_ahead standard_weight'
found=$(
  stet doc choir.stet --quiet | sed -n 's/^pub fn \([A-Za-z_.]*\).*/\1/p' | sort | paste -sd ' ' -
)

if [ "$found" != "$expected" ]; then
  echo "Callers should get only $expected, but they get $found" >&2
  exit 1
fi
