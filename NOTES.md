# Notes

## Open questions
None.

## Rules that must always hold
1. A picture shows my recipe and nothing else: it's taken only when the session's actions, less
   those undone, exactly match the recipe. Its `back` goes where it would in a fresh account.
2. No picture shows a screen that's still loading or moving.
3. A session that timed out mid-action, or got lost in any other way, is reset before it's used again.
4. A broken step never costs me an old picture: all those beneath it stay as they were.
5. I'm told about each broken step once, however many recipes and sessions run into it.
6. No picture is forgotten: each is reported as new, as unchanged, or beneath a broken step.
7. A crash or a full disk leaves each picture whole, either the old one or the new one.
8. With `--check-undos`, every picture that's called `new` or `unchanged` was taken with no undo
   since a fresh account, whatever undos my manual declares.
9. With `--check-undos`, a picture is called spoiled exactly when its two images differ and no
   broken step is above it.
10. A manual with routines means exactly what it would if written out: the same recipes and undos,
    and so the same pictures.
11. Each `fix` line points at where a failed action was typed, and no such line of a routine is
    missed or listed twice.
12. A step is only called broken once it has failed in a session that has undone nothing since its
    reset.
13. A run in which no action fails does just what it did before actions were tried on the spot.
14. A run never pictures a design that was replaced in the app's file before its turn came.
15. A run never changes what a `kept` picture shows.
16. A manual means the same whichever line ends it has.

## Other rules
- A routine may be empty. Like a picture, it ends at the next line that isn't indented.
- Only a routine may have an indented `undo`. It may repeat any other undo exactly, but two
  unindented `undo` lines for one action are refused even if they agree.
- A routine that no picture uses declares no undo, and counts toward neither limit.
- The limit of 1,000 bytes is on each value of a `do` once it's filled in, even in a picture's own
  line. A written-out label, field or text has no limit.
- A message that lists the kinds of line names `routine` and `do` only where they're allowed, so
  the one for a mistake inside an `undo` doesn't offer `do`.
- A manual with too many lines is refused at the picture's `do` that passes the limit, one with too
  long a value at the `do` that gives it, and one with two different undos at a routine's `undo`.
- A declared undo is trusted if it brings back the very screen that was there before.
- With `--check-undos`, each picture whose session had undone something since its reset is taken a
  second time, even if it matches its file, and the second image counts. No other is taken twice.
- Second takings begin once all the first ones are over, and follow the same rules. A picture
  that's beneath a broken step by then isn't taken again.
- A step is an action together with all those that lead up to it, so one action that fails in two
  branches is two broken steps.
- A step is broken once it has failed three times on the way to one taking of a picture, in any mix
  of ways, and is reported with the last. Failures in different sessions don't add up, so a button
  that crashes just three times is broken with one session, and may pass with four.
- A recipe's action that the app refuses is tried again at once, in the same session. If it's
  broken, the session goes on from just before it, as it would after taking a picture there. No
  other failure is tried again on the spot.
- If the session has undone something since its reset, it starts over after a refusal too, and that
  counts as the first of the three failures. It also starts over after any failure of an undo.
- A step that breaks late, even in a second taking, keeps every old picture beneath it, including
  those that had been retaken already.
- Every screen on the way has to settle, and not only those that are pictured.
- If a session can't get a fresh account in three tries, that's a broken step above every picture.
- An undo that fails is reported once, and isn't used for later pictures in that run. The one
  exception is a `back` that lands on another screen after an undo by a `click`, as README.md says.
  An undo by `fill` doesn't count, and nor does one from before the action. A `back` that's refused
  or times out there is still a bad undo.
- A picture is new if its file is missing or differs by a single byte.
- Nothing is saved until all the sessions have finished, so a run that's stopped before then
  changes no picture.
- Files in the folder that the manual doesn't name are left alone.
- A picture whose file becomes a symbolic link after the run's turn has come is `unsaved`, even
  beneath a broken step, and the link stays.
- A run is refused if the disk fails while it looks for links. A picture whose file is out of reach,
  because its name is too long or access is denied, is only `unsaved`.
- An input counts as one that can only be read once if it isn't a regular file when the run starts.
- A run waits for its turn at the folder for as long as it takes. Its waiting line has the folder as
  it was typed, except that control characters are escaped, as in a refusal.
- Pictures are reported in the manual's order, and then broken steps, sorted, `fix` lines, by line
  number, and bad undos, sorted. Any spoiled pictures follow, in the manual's order, and the summary
  then ends with their count.
- A bad undo gets no `fix` line, and nor does a fresh account that can't be had.
- A picture that's beneath two broken steps counts for the line of each, or once if they share it.
- A `spoiled` line lists the actions that the picture's first session had undone since its last
  reset, each once, sorted as text. A picture that's `unsaved` can be spoiled too.
- A spoiled picture makes the exit code 1, as a broken step does, unless lost work makes it 3.
- A control character in the report is replaced, so that the app's text can't add a line to it.
