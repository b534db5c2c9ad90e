#!/bin/sh
# Times the hardest plots, in code that's optimized as the game is. As a script of its own,
# hardest.stet would be built for development, and run at about half of the game's speed.
set -eu

stet build "$(dirname "$0")/../bench/hardest.stet" -o hardest
./hardest
