#!/bin/sh
# Checks what README.md says of how a run's work grows, against the built program, $PROGRAM. It
# counts messages, which are the same on every machine.
set -eu

readme="$(dirname "$0")/../README.md"

# Prints how many messages are sent in a core of this shape and size, with three baselines in turn.
messages() {
  awk -v shape="$1" -v n="$2" '
    function know(j) { if (0 <= j && j < n) printf " s%d", j }
    BEGIN {
      for (i = 0; i < n; i++) {
        printf "s%d proposes mod%d knows", i, i % 3
        if (shape == "ring") know((i + 1) % n)
        if (shape == "tree") { know(i - 1); know(2 * i + 1); know(2 * i + 2) }
        if (shape == "founder") { know(i - 1); if (i == 0) for (j = 1; j < n; j++) know(j) }
        if (shape == "hub") { know(0); if (i == 0) for (j = 1; j < n; j++) know(j) }
        if (shape == "line") { know(i - 1); know(i + 1) }
        print ""
      }
    }' > roster
  "$PROGRAM" roster > out
  sed -n 's/^Messages: \([0-9]*\) sent.*/\1/p' out
}

# The table's larger rows take too long to run here.
for shape in ring tree; do
  for size in 250 500; do
    count=$(messages $shape $size)
    tr -d , < "$readme" | grep -q "^| $shape | $size | $count |" || {
      echo "README.md doesn't give $count messages for a $shape of $size"
      exit 1
    }
  done
done

power=$(tr '\n' ' ' < "$readme" | sed -n "s/.*can grow with the \([a-z]*\) of the roster's.*/\1/p")
case $power in
  square) factor=4 ;;
  cube) factor=8 ;;
  *) echo "README.md doesn't say how the work can grow"; exit 1 ;;
esac

for shape in ring tree founder hub line; do
  small=$(messages $shape 125)
  large=$(messages $shape 250)
  [ "$large" -le $((factor * small)) ] || {
    echo "$shape: twice the size took $small messages to $large, which is more than the $power"
    exit 1
  }
done
