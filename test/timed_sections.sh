#!/bin/sh
# A Stet script isn't optimized, so this builds the program that compares the times.
set -eu
stet build tests/timed/sections.stet -o tmp/timed_sections
tmp/timed_sections
