#!/bin/sh
# Runs the built program, $PROGRAM, in an empty folder.
set -eu

"$PROGRAM" < /dev/null | grep -c 'LODGERS IN SIX DECADES'
