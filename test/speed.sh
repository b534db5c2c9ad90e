#!/bin/sh
# Times the hardest plots, in code that's optimized as the game is. As a script of its own,
# hardest.stet would be built for development, and run at about half of the game's speed.
set -eu

bench="$(dirname "$0")/../bench"
stet build "$bench/hardest.stet" -o hardest
./hardest > endings

# The clock is too noisy to show a smaller slowdown, so the work is counted too. That keeps every
# core busy, which is why it comes after the timing and isn't a script of its own.
python3 "$bench/work.py"
