#!/bin/sh
# Runs the built program, $PROGRAM, in an empty folder.
set -e

printf 'picture home\n' > manual
test "$("$PROGRAM" manual)" = "home"
