#!/bin/sh
# Time is simulated in a test, so speed is checked here, in an optimized build.
set -e
stet build checks/speed.stet -o tmp/speed
tmp/speed
