#!/bin/sh
# Runs the largest case that's allowed through the built server, with a class that cites all it may.
exec python3 "$(dirname "$0")/largest_case.py" "$PROGRAM"
