#!/bin/sh
# Tries the built program, $PROGRAM, on README.md's example, a live pipe and a huge line. It runs in
# an empty folder.
set -eu

# The example runs as shown.
sed -n '/^       1\. Veteran/,/takes the episode/s/^    //p' "$(dirname "$0")/../README.md" > example
grep -v '^> ' example > shown
sed -n 's/^> //p' example | "$PROGRAM" --seed 1 > out
sed -n '/^   1\. Veteran/,/takes the episode/p' out | grep . | diff shown -

# The prompt arrives while the game is still waiting for the answer.
mkfifo typed
"$PROGRAM" --seed 1 < typed > out &
game=$!
exec 3> typed
tries=0
until grep -q 'Your line, or challenge?' out; do
  tries=$((tries + 1))
  [ "$tries" -le 100 ] || { echo "no prompt after 10 seconds"; exit 1; }
  sleep 0.1
done
echo challenge >&3
exec 3>&-
wait "$game"
grep -q 'This family tree fits every line' out

# A line of a megabyte is refused like any other.
{ head -c 1000000 /dev/zero | tr '\0' x; echo; echo quit; } | "$PROGRAM" > out
grep -q 'not a line we can shoot' out

# Input that can't be read is an error, but the episode still ends with its verdict.
status=0
"$PROGRAM" --seed 1 < . > out 2> errors || status=$?
[ "$status" -eq 1 ]
grep -q 'standard input' errors
grep -q 'This family tree fits every line' out
