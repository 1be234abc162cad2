#!/bin/sh
# Runs the built program, $PROGRAM, in an empty folder.
set -eu

"$PROGRAM" < /dev/null | grep -q 'Lodgers in Six Decades'
