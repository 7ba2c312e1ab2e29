# Notes

## Open questions
None.

## Rules that must always hold
1. A picture shows my recipe and nothing else: it's taken only when the session's actions, less
   those undone, exactly match the recipe. Its `back` goes where it would in a fresh account.
2. No picture shows a screen that's still loading or moving.
3. A session that timed out mid-action, or got lost in any other way, is reset before it's used again.
4. A broken step never costs me an old picture: all those beneath it stay as they were, and nothing
   else that the run does changes what a `kept` picture shows.
5. A step is only called broken once it has failed in a session that has undone nothing since its
   reset. I'm told about it once, however many recipes and sessions run into it.
6. No picture is forgotten: each is reported as new, as unchanged, as beneath a broken step, or as
   unsaved.
7. A crash or a full disk leaves each picture whole, either the old one or the new one.
8. With `--check-undos`, every picture that's called `new` or `unchanged` was taken with no undo
   since a fresh account, whatever undos my manual declares. A picture is called spoiled exactly
   when its two images differ and no broken step is above it.
9. A manual means the same whichever line ends it has, and exactly what it would if its routines
   were written out: the same recipes and undos, and so the same pictures.
10. Each `fix` line points at where a failed action was typed, and no such line of a routine is
    missed or listed twice.
11. A run never pictures a design that was replaced in the app's file before its turn came.

## Other rules

### The manual
- A routine may be empty. Like a picture, it ends at the next line that isn't indented.
- Only a routine may have an indented `undo`. Two unindented `undo` lines for one action are refused
  even if they agree.
- The limit of 1,000 bytes is on each value of a `do` once it's filled in, even in a picture's own
  line.
- A message that lists the kinds of line names `routine` and `do` only where they're allowed, so
  the one for a mistake inside an `undo` doesn't offer `do`.
- A manual with too many lines is refused at the picture's `do` that passes the limit, one with too
  long a value at the `do` that gives it, and one with two different undos at a routine's `undo`.

### Broken steps
- A step's three failures have to come on the way to one taking of a picture. They may be of any
  kinds, and the last is reported. Failures in different sessions don't add up, so a button that
  crashes just three times is broken with one session, and may pass with four.
- If a session can't get a fresh account in three tries, that's a broken step above every picture.
- A step can break late, even in a second taking. The pictures beneath it then keep their old files,
  even those that had been retaken already, and none of them is taken again.

### The folder
- A picture is new if its file is missing or differs by a single byte.
- Files that the manual doesn't name are left alone.
- A picture whose file becomes a symbolic link after the run's turn has come is `unsaved`, even
  beneath a broken step, and the link stays.
- A run is refused if the disk fails while it looks for links. A picture whose file is out of reach,
  because its name is too long or access is denied, is only `unsaved`.
- A run waits for its turn for as long as it takes. Its waiting line has the folder as it was typed,
  except that control characters are escaped, as in a refusal.

### The report
- Pictures are reported in the manual's order, and then broken steps, sorted, `fix` lines, by line
  number, and bad undos, sorted. Any spoiled pictures follow, in the manual's order, and the summary
  then ends with their count.
- A bad undo gets no `fix` line, and nor does a fresh account that can't be had.
- A picture that's beneath two broken steps counts for the line of each, or once if they share it.
- A `spoiled` line lists each undone action once, sorted as text. A picture that's `unsaved` can be
  spoiled too.
- If a picture or the report couldn't be written, the exit code is 3, even if a step is broken or a
  picture is spoiled too.
- A control character in the report is replaced, so that the app's text can't add a line to it.
