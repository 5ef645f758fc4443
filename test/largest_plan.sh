#!/bin/sh
# Takes the built server through a whole outage, with the largest and most tangled plan it allows.
exec python3 "$(dirname "$0")/support/largest_plan.py" "$PROGRAM"
