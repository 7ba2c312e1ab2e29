#!/bin/sh
# Runs the built program, $PROGRAM, in an empty folder.
set -e

printf 'picture home\n' > manual
echo '{"name": "Acme", "start": "home", "screens": {"home": {"title": "Welcome"}}}' > app
"$PROGRAM" manual app shots > out
printf 'new        home\n1 new, 0 unchanged, 0 broken steps\n' | diff - out
grep -q Welcome shots/home.svg
