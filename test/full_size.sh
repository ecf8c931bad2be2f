#!/bin/sh
# Runs the checks that play minutes of sound. $PROGRAM is a development build, which runs vector
# code a lane at a time and is some 20 times slower, so this builds the program as a user would.
set -eu

tests=$(cd "$(dirname "$0")" && pwd)
export PROGRAM="$PWD/harp"
(cd "$tests/.." && stet build -o "$PROGRAM")

python3 "$tests/listen.py"
python3 "$tests/unchanged.py"
python3 "$tests/tuned.py"
python3 "$tests/work.py"
