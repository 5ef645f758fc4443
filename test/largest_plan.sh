#!/bin/sh
# Takes the built server through outages and a restart, with the largest and most tangled plan it allows.
exec python3 "$(dirname "$0")/support/largest_plan.py" "$PROGRAM"
