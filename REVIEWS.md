# Reviews

## 2027-01-07, at 66d9978: no bug found

### What I tried, with the built program
- 3,000 random apps and manuals against a separate model, comparing the pictures, the `broken` and
  `fix` lines and the exit code. They had routines, `back`, good and bad undos, hangs, crashes,
  slow screens and 1 to 9 sessions, with and without `--check-undos`. All agreed. (Apps in which
  an undo could leave something unseen were only run with `--check-undos`.)
- The ticket's example, which signs up once, and two, three and mixed failures of one step.
- Odd text: control characters, markup, nested braces, CR LF, a byte-order mark, 252-byte names, a
  circle of routines, a repeated JSON key, and an app cut short. Extreme values of each option.
- Folders reached by links and `..`, or replaced or removed during a run. Links, pipes and folders
  in a picture's place. Piped input, a full output, two runs at once, signals, and a kill while saving.
- Size: 200 pictures with 4 to 200 sessions (11 s to 1 s), an 8,000-step recipe (12 s), 20,000
  broken steps (10 s) and 100,000 nested routines (0.3 s). Sliding screens at `--settle 1ms`.

### For the owner to decide
Each of these is as README.md or NOTES.md says, but could hurt. The worst is first.

1. **An ordinary run can save a wrong picture, and exit with 0.** Say that `click Inbox` marks the
   mail as read, and the manual has `undo click Inbox -> back`. A later picture of Status is saved
   as `new` with "Unread 0" in place of "Unread 3". An undo that lands on a screen that only looks
   like the earlier one gave a picture of another page altogether. `--check-undos` caught and
   mended both. Since the last ticket, an undo that's used after a broken step can do this too.
   Should checking be the default?
2. **A `kept` picture can change if it's a link.** With `h.svg` a link to `a.svg`, and `h` beneath
   a broken step, the run says `kept h` and replaces `a.svg`. So `h`'s old picture is gone. Should
   such a folder be refused?
3. **Whether a flaky step is broken depends on `--sessions`.** Eight pictures beneath a button with
   `"crashes": 3` are all `missing` with `-j 1` (exit 1), and all `new` with `-j 4` (exit 0).
4. **A timeout or a crash still costs a sign-up for each try,** though the ticket asks for any
   failed action to be tried on the spot. This is the open question in NOTES.md. SPEC.md asks for
   the reset after a timeout, so I'd keep it.
5. **A run that's killed while saving leaves two designs in the folder, and no report.** Each file
   was whole, and the next run finished the job. But it called the 102 pictures that had been saved
   `unchanged`, so no report ever said that they were new.
6. **A sound undo can be called bad.** With `undo click Edit -> click Cancel` and
   `undo click Settings -> back`, leaving Settings > Edit prints `bad undo` for Settings, because
   Cancel added to the history. The pictures are right, but the writer is sent to the wrong line.
7. **Memory has no limit.** A 25 KB manual that's within both limits took 800 MB, by repeating a
   long value (the ticket chose this). `--check-undos -j 1` on 2,000 pictures with an undo each
   took 400 MB and 51 s.

## 2027-01-07, at 44203c0: one bug

### The bug: an earlier run can replace a later run's pictures with the design before
**Input.** Redesign the app and start a run, twice, while a first run is still going:

```sh
for v in v1 v2 v3; do
  sed "s/Ledgerly/$v/" demo/app.json > tmp/app.json
  tmp/main demo/manual.txt tmp/app.json tmp/shots > tmp/$v.out &
  sleep 1
done
wait
grep -o '>v[123]<' tmp/shots/*.svg
```

**The right answer** is that all eight pictures show v3. NOTES.md says that a second run on the same
folder waits for the first, so the v3 run comes after the v2 run. And the app's file has said v3
since before either of them took a picture.

**What it did.** In 10 of 12 tries, all eight showed v2. Each run reported `8 new`, and nothing said
that the newest pictures had been replaced. With a one-picture app it happened in 6 of 10 tries, and
every run exited with 0. It takes three runs that overlap, as when a run starts each time that a file
is saved. One more run mends the folder.

### What else I tried, with the built program
- 20,000 random manuals with routines, many with typing mistakes, moved lines or circles, against a
  separate reader. All agreed on whether to refuse, on a line at fault, and on each recipe's first
  action. No refusal made the folder, and nothing panicked.
- The ticket's own case: 200 pictures with routines and undos took 19 s, and 23 s with Save renamed
  on 50 pages. It gave 50 broken steps and one `fix` line, with and without `--check-undos`.
- Nearly every Unicode character on a screen, read back by an XML parser. Huge, negative and odd
  numbers in the app. A manual in UTF-16, and an empty one.
- Options before and between the files, an empty or non-UTF-8 folder name, `-`, a closed output, a
  limit on file size, and pictures with their own modes or hard links.
- 200 sessions on screens of 5,000 lines (3 s), and 4,000 pictures with 4,000 sessions (4 s).

### For the owner to decide
These are besides the first review's seven. None saves a wrong picture. The worst is first.

1. **A screen that settles in time can be called broken.** With `--settle 2s` and `"load_ms": 2600`,
   the screen has been still for long enough after 4.6 of the timeout's 5 s. But the step is broken
   with "the screen didn't settle". 2400 passes. Should README.md say to leave a margin?
2. **Suspending a run gets sound undos called bad.** Two stops of 6 s, as by Ctrl-Z, in the run of
   200 pictures gave four `bad undo` lines, each with "the screen didn't settle".
3. **A picture that's a link out of the folder is `unsaved` even if it matches,** with "access is
   denied" and exit code 3. NOTES.md only says so of one that differs. And beneath a broken step, a
   link to nothing is `kept`, though there's no old picture.
4. **A manual can be read as empty, with exit code 0.** One whose lines end in a lone CR, and whose
   first line is a comment, gives `0 new, 0 unchanged, 0 broken steps`, as an empty file does.
   Should a manual with no pictures be refused?
5. **A waiting run gives bad advice.** After 10 s it prints "waiting for the lock on tmp/shots/: end
   the run that has it", though that run is healthy, and a usual one takes 40 s.
6. **Spare sessions can go unused.** Two pictures that each load for 2 s take 4.4 s with any `-j`.
7. **A refusal can be slow,** though the ticket on routines asked for seconds. A 1.9 MB manual that I
   built for the purpose took 28 s. It has 99,998 `do` lines whose values alternate in length, each
   passed on as 400 values of 500 `{v}`, and then one value that's too long.
