#!/bin/sh
# Runs the built program, $PROGRAM, on large rosters and with the options at their limits.
set -eu

expect_count() {
  count=$(grep -c -- "$2" out || true)
  [ "$count" = "$1" ] || { echo "expected $1 lines with '$2', but got $count"; exit 1; }
}

# The core is a ring of 300, split three ways, and a chain of 300 more hangs from it.
awk 'BEGIN {
  for (i = 0; i < 300; i++) print "core" i, "proposes mod" i % 3, "knows core" (i + 1) % 300
  print "tail0 proposes other knows core0"
  for (i = 1; i < 300; i++) print "tail" i, "proposes other knows tail" (i - 1)
}' > ring
"$PROGRAM" ring --restarts 300 > out
expect_count 300 '^core.* is in the core$'
expect_count 300 '^tail.* is outside the core'
expect_count 600 '^  chose mod0 '

# On a ring of 300, each proposes a baseline of its own, and all but the first can also run mod7.
awk 'BEGIN {
  print "s0 proposes mod0 knows s1"
  for (i = 1; i < 300; i++) print "s" i, "proposes mod" i, "or spare or mod7 knows s" (i + 1) % 300
}' > fallbacks
"$PROGRAM" fallbacks --restarts 300 > out
expect_count 300 '^  chose mod7 '
expect_count 1 '^Can run in the core: mod7 (299), spare (299, not proposed), mod0 (1), '
expect_count 1 "^Can't run the choice: s0$"

# One line has 200,000 fallbacks, and only the last was proposed.
awk 'BEGIN {
  printf "a proposes x"
  for (i = 1; i < 200000; i++) printf " or spare%d", i
  print " or y knows b"
  print "b proposes y knows a"
}' > wide
"$PROGRAM" wide > out
expect_count 2 '^  chose y '

# 50,000 servers know only the hub, which is a core by itself.
awk 'BEGIN {
  print "hub proposes own"
  for (i = 0; i < 50000; i++) print "s" i, "proposes other knows hub"
}' > star
"$PROGRAM" star > out
expect_count 1 ' is in the core$'
expect_count 50001 '^  chose own '

# 20,000 of those are left out, in the reverse of the roster's order.
awk 'BEGIN { for (i = 20499; i >= 500; i--) print "--without=s" i }' > closed
"$PROGRAM" star $(cat closed) > out
expect_count 30001 '^  chose own '
expect_count 1 '^Left out: s500, s501, .*, s20499$'

# 20,000 servers know nobody, and the rejection names every one.
awk 'BEGIN { for (i = 0; i < 20000; i++) print "s" i, "proposes own" }' > loners
code=0
"$PROGRAM" loners 2> rejection || code=$?
[ "$code" = 1 ] || { echo "expected exit code 1, but got $code"; exit 1; }
tr ' ' '\n' < rejection | sort -u > out
expect_count 20000 '^{s[0-9]*}$'

printf 'a proposes y knows b\nb proposes x knows a\n' > pair
"$PROGRAM" pair --max-delay 86400000 --seed 18446744073709551615 --restarts 100000 > out
expect_count 2 '^  chose x '
