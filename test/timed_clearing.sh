#!/bin/sh
# A Stet script isn't optimized, so this builds the program that compares the times.
set -eu
stet build tests/timed/clearing.stet -o tmp/timed_clearing
tmp/timed_clearing
