#!/bin/sh
# Checks that the built program, $PROGRAM, starts and explains itself.
set -e

"$PROGRAM" --help | grep -q 'usage: standing-orders'
