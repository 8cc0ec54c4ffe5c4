#!/bin/sh
# Runs test/slow_listing.py with listings of 80 seconds, and steps of 5. Start it in an empty
# folder, with $PROGRAM set to the built program.
LISTING_SECONDS=80 exec "$(dirname "$0")/../test/slow_listing.py"
