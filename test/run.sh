#!/bin/sh
# Checks that the built program can read a real process.
set -e

"$PROGRAM" $$ --cpus "$(cat /sys/devices/system/cpu/online)" --dry-run > out
grep -q "$$" out
