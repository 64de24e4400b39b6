#!/bin/sh
# Checks a very large plan with the built program, $PROGRAM. It runs in an empty folder.
set -eu

awk 'BEGIN {
  size = 100000
  printf "{\"pulse_ms\":20,\"hold_ms\":500,\"processes\":[{\"name\":\"arm\",\"start\":\"c0\",\"steps\":["
  for (i = 0; i < size; i++) {
    printf "%s{\"from\":\"c%d\",\"to\":\"c%d\",\"min_ms\":0,\"max_ms\":5}", i ? "," : "", i, (i + 1) % size
  }
  print "]}]}"
}' > plan.json

[ "$("$PROGRAM" check plan.json)" = "arm: 100,000 steps" ]
