#!/bin/sh
# A Stet script isn't optimized, so this builds the program that compares the times.
set -eu
stet build tests/timed/passes.stet -o tmp/timed_passes
tmp/timed_passes
