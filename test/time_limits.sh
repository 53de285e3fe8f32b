#!/bin/sh
# The time limits are for a built program. A .stet script would get a development build, which is
# two or three times slower.
set -e
stet build timing/time_limits.stet -o tmp/time_limits
tmp/time_limits
