#!/bin/sh
# Runs the README's example with the built program, $PROGRAM, in an empty folder. Then it puts real
# links among those pictures, and checks that each is refused.
set -e
demo=$(dirname "$0")/../demo

"$PROGRAM" "$demo/manual.txt" "$demo/app.json" shots > out
test "$(tail -n 1 out)" = "8 new, 0 unchanged, 0 broken steps"
grep -q "Your invoice to Hopper &amp; Co has been sent." shots/invoice-sent.svg
cp -R shots before

sed 's/"Team"/"People"/; s/Your profile/About you/' "$demo/app.json" > redesign.json
code=0
"$PROGRAM" "$demo/manual.txt" redesign.json shots > out || code=$?
test "$code" = 1
diff - out <<END
unchanged  dashboard
unchanged  invoice-form
unchanged  invoice-customer
unchanged  invoice-sent
unchanged  reports
new        profile
kept       team
kept       team-invited
broken     click Settings > click Team: 'Settings' has no button 'Team' (2 pictures beneath it)
fix        $demo/manual.txt:23 in team (2 pictures)
1 new, 5 unchanged, 2 kept, 1 broken step
END
grep -q "About you" shots/profile.svg
cmp before/team.svg shots/team.svg
cmp before/team-invited.svg shots/team-invited.svg

# A picture that's a link is refused, wherever it leads, and even if the folder is a link too.
ln -s shots linked
for target in profile.svg ../before/team.svg "$PWD/before/team.svg" nothing.svg team.svg; do
  ln -sf "$target" shots/team.svg
  code=0
  "$PROGRAM" "$demo/manual.txt" "$demo/app.json" linked > out 2>&1 || code=$?
  test "$code" = 2
  test "$(cat out)" = "retake: linked/team.svg: it's a symbolic link, which isn't followed"
  test "$(readlink shots/team.svg)" = "$target"
  rm shots/team.svg
done
grep -q "About you" shots/profile.svg
