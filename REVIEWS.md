# Reviews

## 2027-01-07, at 66d9978: no bug found

### What I tried, with the built program
- 3,000 random apps and manuals against a separate model, comparing the pictures, the `broken` and
  `fix` lines and the exit code. They had routines, `back`, good and bad undos, hangs, crashes,
  slow screens and 1 to 9 sessions, with and without `--check-undos`. All agreed. (Apps in which
  an undo could leave something unseen were only run with `--check-undos`.)
- The ticket's example, which signs up once, and two, three and mixed failures of one step.
- Odd text: control characters, markup, nested braces, CR LF, a byte-order mark, 252-byte names, a
  circle of routines, a repeated JSON key, and an app cut short. Extreme values of each option.
- Folders reached by links and `..`, or replaced or removed during a run. Links, pipes and folders
  in a picture's place. Piped input, a full output, two runs at once, signals, and a kill while saving.
- Size: 200 pictures with 4 to 200 sessions (11 s to 1 s), an 8,000-step recipe (12 s), 20,000
  broken steps (10 s) and 100,000 nested routines (0.3 s). Sliding screens at `--settle 1ms`.

### For the owner to decide
Each of these is as README.md or NOTES.md says, but could hurt. The worst is first.

1. **An ordinary run can save a wrong picture, and exit with 0.** Say that `click Inbox` marks the
   mail as read, and the manual has `undo click Inbox -> back`. A later picture of Status is saved
   as `new` with "Unread 0" in place of "Unread 3". An undo that lands on a screen that only looks
   like the earlier one gave a picture of another page altogether. `--check-undos` caught and
   mended both. Since the last ticket, an undo that's used after a broken step can do this too.
   Should checking be the default?
2. **A `kept` picture can change if it's a link.** With `h.svg` a link to `a.svg`, and `h` beneath
   a broken step, the run says `kept h` and replaces `a.svg`. So `h`'s old picture is gone. Should
   such a folder be refused?
3. **Whether a flaky step is broken depends on `--sessions`.** Eight pictures beneath a button with
   `"crashes": 3` are all `missing` with `-j 1` (exit 1), and all `new` with `-j 4` (exit 0).
4. **A timeout or a crash still costs a sign-up for each try,** though the ticket asks for any
   failed action to be tried on the spot. This is the open question in NOTES.md. SPEC.md asks for
   the reset after a timeout, so I'd keep it.
5. **A run that's killed while saving leaves two designs in the folder, and no report.** Each file
   was whole, and the next run finished the job. But it called the 102 pictures that had been saved
   `unchanged`, so no report ever said that they were new.
6. **A sound undo can be called bad.** With `undo click Edit -> click Cancel` and
   `undo click Settings -> back`, leaving Settings > Edit prints `bad undo` for Settings, because
   Cancel added to the history. The pictures are right, but the writer is sent to the wrong line.
7. **Memory has no limit.** A 25 KB manual that's within both limits took 800 MB, by repeating a
   long value (the ticket chose this). `--check-undos -j 1` on 2,000 pictures with an undo each
   took 400 MB and 51 s.
