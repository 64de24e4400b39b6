#!/bin/sh
# Checks very large plans with the built program, $PROGRAM. It runs in an empty folder.
set -eu

awk 'BEGIN {
  size = 100000
  printf "{\"pulse_ms\":20,\"hold_ms\":500,\"processes\":[{\"name\":\"arm\",\"start\":\"c0\",\"steps\":["
  for (i = 0; i < size; i++) {
    printf "%s{\"from\":\"c%d\",\"to\":\"c%d\",\"min_ms\":0,\"max_ms\":5}", i ? "," : "", i, (i + 1) % size
  }
  print "]}]}"
}' > plan.json

[ "$("$PROGRAM" check plan.json)" = "arm: 100,000 steps" ]

# The last checkpoint also leads back to the second, and a span begins at each.
awk 'BEGIN {
  size = 100000
  limits = "{\"from\":\"c%d\",\"to\":\"c%d\",\"min_ms\":1,\"max_ms\":5}"
  printf "{\"pulse_ms\":20,\"hold_ms\":500,\"processes\":[{\"name\":\"arm\",\"start\":\"c0\",\"steps\":["
  for (i = 0; i < size; i++) printf limits ",", i, (i + 1) % size
  printf limits "],\"spans\":[", size - 1, 1
  for (i = 0; i < size; i++) printf "%s" limits, i ? "," : "", i, (i + 5) % size
  print "]}]}"
}' > plan.json

[ "$("$PROGRAM" check plan.json)" = "arm: 100,001 steps, 100,000 spans
arm: no limit on the turns at c1" ]

# The ring again, with as many marks as steps.
awk 'BEGIN {
  size = 100000
  printf "{\"pulse_ms\":20,\"hold_ms\":500,\"processes\":[{\"name\":\"arm\",\"start\":\"c0\",\"steps\":["
  for (i = 0; i < size; i++) {
    printf "%s{\"from\":\"c%d\",\"to\":\"c%d\",\"min_ms\":0,\"max_ms\":5}", i ? "," : "", i, (i + 1) % size
  }
  printf "],\"marks\":["
  for (i = 0; i < size; i++) printf "%s\"m%d\"", i ? "," : "", i
  print "]}]}"
}' > plan.json

[ "$("$PROGRAM" check plan.json)" = "arm: 100,000 steps, 100,000 marks" ]
