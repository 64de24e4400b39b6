#!/bin/sh
# Checks very large plans with the built program, $PROGRAM. It runs in an empty folder.
set -eu

size=100000

# links DISTANCE MIN_MS prints a step or a span from each checkpoint to one that far round the ring.
links() {
  awk -v size=$size -v distance="$1" -v min_ms="$2" 'BEGIN {
    link = "{\"from\":\"c%d\",\"to\":\"c%d\",\"min_ms\":%d,\"max_ms\":5}\n"
    for (i = 0; i < size; i++) printf link, i, (i + distance) % size, min_ms
  }' | paste -s -d , -
}

# check_arm STEPS [FIELDS] checks a plan whose one process has these steps, and any other fields.
check_arm() {
  arm="{\"name\":\"arm\",\"start\":\"c0\",\"steps\":[$1]${2:+,$2}}"
  printf '{"pulse_ms":20,"hold_ms":500,"processes":[%s]}\n' "$arm" > plan.json
  "$PROGRAM" check plan.json
}

ring=$(links 1 0)
[ "$(check_arm "$ring")" = "arm: 100,000 steps" ]

marks=$(seq -s , -f '"m%.0f"' 0 $((size - 1)))
[ "$(check_arm "$ring" "\"marks\":[$marks]")" = "arm: 100,000 steps, 100,000 marks" ]

# The last checkpoint also leads back to the second, and a span of five steps begins at each.
shortcut="{\"from\":\"c$((size - 1))\",\"to\":\"c1\",\"min_ms\":1,\"max_ms\":5}"
[ "$(check_arm "$(links 1 1),$shortcut" "\"spans\":[$(links 5 1)]")" = "arm: 100,001 steps, 100,000 spans
arm: no limit on the turns at c1" ]
