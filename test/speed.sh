#!/bin/sh
# Time is simulated in a test, so speed is checked here, in an optimized build.
set -e
stet build bench/damage.stet -o tmp/damage
tmp/damage
