#!/bin/sh
# Checks that the built program can read a real process.
set -e

"$PROGRAM" $$ > out
grep -q "$$" out
