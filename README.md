# retake

`retake` refreshes the screenshots of a manual after the app has been redesigned. You write down
once how to reach each picture. It then clicks its way to all of them, saves those that have
changed, and tells you which of your steps no longer work.

It doesn't drive a real browser. Its sessions are stand-ins, which simulate an app that a JSON file
describes, and draw it as SVG.

## A first run

You list your pictures in a text file, which is called the *manual* here. Each picture has a
*recipe*: the actions that lead to its screen from a fresh account.

```text
picture profile
  click Settings
  click Profile
```

Give `retake` a manual, an app and a folder for the pictures. The demo has eight pictures:

    stet build    # writes tmp/main
    tmp/main demo/manual.txt demo/app.json tmp/shots

That takes a few seconds, since one of the demo's buttons hangs once. Now redesign the app, and run
it again:

    sed 's/"Team"/"People"/; s/Your profile/About you/' demo/app.json > tmp/redesign.json
    tmp/main demo/manual.txt tmp/redesign.json tmp/shots

```text
unchanged  dashboard
unchanged  invoice-form
unchanged  invoice-customer
unchanged  invoice-sent
unchanged  reports
new        profile
kept       team
kept       team-invited
broken     click Settings > click Team: 'Settings' has no button 'Team' (2 pictures beneath it)
fix        demo/manual.txt:23 in team (2 pictures)
1 new, 5 unchanged, 2 kept, 1 broken step
```

The profile has a new title, so its picture was replaced. The Team button is gone, so that step is
broken, and the two pictures that need it were left as they were. Change Team to People on line 23
of the manual, and the next run takes them.

## Reading the report

A *step* is an action together with all those that lead up to it, so one action that fails in two
branches is two broken steps. A picture is *beneath* each step of its recipe.

| Line | What it means |
|-|-|
| `new` | The picture had changed or had no file, and has been saved. |
| `unchanged` | Its file already holds this picture. |
| `kept` | It's beneath a broken step, so its old file stays. |
| `missing` | It's beneath a broken step, and has no old file. |
| `unsaved` | Its file couldn't be read or written. |
| `broken` | This step [kept failing](#when-an-action-fails). |
| `fix` | A broken step's action was typed on this line of a [routine](#routines). |
| `bad undo` | This [undo](#undos) failed, which only costs time. |
| `spoiled` | An undo had changed this picture, and [`--check-undos`](#checking-your-undos) took it again. |

`retake` exits with 0 if every picture was taken, 1 if a step is broken or a picture is spoiled, 2
if it couldn't start, and 3 if a picture or the report couldn't be written.

## Options

| Option | Default | Meaning |
|-|-|-|
| `-j`, `--sessions N` | 4 | The most sessions at once |
| `--timeout TIME` | 5s | How long to wait for an action, and then again for its screen |
| `--settle TIME` | 100ms | How long a screen has to stay still, from 1ms to half the timeout |
| `--check-undos` | off | Take each picture that came after an undo again, without undos |

Every screen on the way has to load and then stay still for `--settle`, all within `--timeout`.
Leave a margin: `retake` only looks at a screen once in each quarter of `--settle`, so a screen can
need up to that much to spare. With `--settle 2s` and the default timeout, one that loads in 2.4
seconds passes, and one that loads in 2.6 is called broken.

## Writing a manual

```text
# A comment has a line to itself.
undo click Settings -> back
undo click Profile -> back

picture profile
  click Settings
  click Profile
  fill Name = Grace
```

The actions are `click LABEL`, `fill FIELD = TEXT` and `back`. A picture's name is made of a to z,
0 to 9, `-` and `_`, and it's saved as NAME.svg. A line ends in LF, CR LF or a lone CR, in any mix.

### Undos

Many recipes begin alike, so `retake` merges them into a tree, and divides its branches among a few
sessions. To get from one branch to the next, a session has to start over with a fresh account,
which is called a *reset*, unless your `undo` lines say how to take its actions back.

Declare an undo only if it takes back all that the action did. `retake` checks that the earlier
screen returns, but can't see the other screens. If an undo leaves something behind there, later
pictures show it, unless you use [`--check-undos`](#checking-your-undos).

If an undo fails, the session starts over. The undo is reported once as a `bad undo`, and isn't used
for later pictures in that run.

An undo may also change the browser's history, as a click of Cancel does. That has two effects:

- A session starts over rather than do a recipe's `back` after an undo.
- An undo by `back` is still tried there. Say that it lands on another screen, and that the session
  has undone something by a `click` since it did the action that's being undone. The click may be to
  blame, so the session starts over, but the undo isn't reported, and stays in use for later
  pictures. That's the only case in which an undo that fails goes unreported, and it can hide a bad
  one.

### Routines

Actions that many recipes share can be typed once, as in [demo/manual.txt](demo/manual.txt):

```text
routine open: label
  click {label}
  undo click {label} -> back

routine page: area | page
  do open: Workspace
  do open: {area}
  do open: {page}

picture plans
  do page: Billing | Plans
  click Save
```

- `routine NAME`, or `routine NAME: PARAMETER | PARAMETER…`, can go anywhere in the manual. These
  names are spelled like pictures' names, and a routine and a picture may share one.
- `do NAME`, or `do NAME: VALUE | VALUE…`, in a picture or a routine, stands for that routine's
  lines. Values are trimmed, and can't be empty or hold `|`.
- In a routine, `{parameter}` in a label, field, text or value stands for its value. A value is only
  ever text, so its `=`, `->` or braces mean nothing. Braces in a picture's own lines, or around
  anything but a name, are plain text.
- An indented `undo` in a routine declares that undo for the whole manual, for each use that a
  picture makes of the routine. It may repeat another undo exactly. `do` can't be part of an undo.

Everything else goes by the written-out actions, so a step is one step whether a routine gave it or
you typed it.

If the app renames Workspace, the broken step is followed by the line to fix, with the number of
pictures that got the failed action from it:

```text
fix        manual.txt:6 in page (1 picture)
```

That's line 6 and not line 2, because a label or field that's nothing but one `{parameter}` was
typed where its value was. A picture's own lines get no `fix` line.

A manual is refused, with a line that's at fault and before the folder is touched, if it has:

- two routines with one name, or a repeated parameter
- a `do` with an unknown routine, an empty value or the wrong number of values
- a `{name}` in a routine that has no such parameter
- a routine that uses itself, directly or through others
- two different undos for one action
- pictures that would take more than 100,000 lines of routines to write out, counting `do` and
  `undo` lines and each use, or a value of more than 1,000 bytes

The first four count even in a routine that no picture uses, and the last two don't.

There's no limit on a written-out label, field or text. So a manual that repeats long values in its
lines can be within both limits, and still need more memory than you have.

## When an action fails

A step is broken once it has failed three times. If the app refuses a recipe's action, as when its
button or field is gone, the session tries it again on the spot. It then goes on to its next picture
from just before that action, as it would after taking a picture there.

A failure only costs a new account if:

- the session has undone something since its reset, since the undo may be to blame. That failure is
  the first of the three, and any further refusals are tried on the spot.
- the action timed out, the session crashed or the screen didn't settle. The action may have taken
  effect, so there's no telling where the session stands.
- it was an undo or a sign-up that failed.

## Checking your undos

An ordinary run trusts an undo that brings back the earlier screen. If a redesign makes
`click Inbox` mark the mail as read, `undo click Inbox -> back` still does that, but a later picture
shows "Unread 0" in place of "Unread 3", with no warning.

So use `--check-undos` after a redesign, and for any run that you publish from. The pictures are
first taken as usual. Then each one whose session had undone something since its reset is taken
again, by a session that hasn't. No other is taken twice. The second image is the one that's
compared with the file and saved. This can take as long as an ordinary run and a run without undos
together.

A picture is *spoiled* if its two images differ and it isn't beneath a broken step:

```text
new        inbox
new        status
spoiled    status: after undoing click Inbox
2 new, 0 unchanged, 0 broken steps, 1 spoiled
```

The saved picture is the right one. The line lists all that the first session had undone since its
reset, so look among those for the undo to mend or remove.

A run with nothing spoiled vouches for its own pictures, but not for your undos: another run may use
them in another order.

Each picture's list of undone actions is held until the end, so a check of a very large manual needs
much memory: about 400 MB if one session takes 2,000 pictures, each with its own undo.

## The folder of pictures

Nothing is saved until all the sessions have finished, so a run that's stopped before then changes
no picture.

### Several runs on one folder

Runs take turns. One that has to wait prints `retake: waiting for another run on FOLDER` on standard
error, once.

A run uses the manual and the app as they are when its turn comes. If either is wrong by then, the
run is refused, and changes no picture. One that's wrong at the start is refused at once, before the
folder is touched. There are two limits:

- An input that isn't a regular file when the run starts, such as a pipe, is only read once. So it's
  used as it was first read.
- Waiting runs may go in any order. So if they name different files, or read pipes, the last one
  that you started may not be the one whose pictures stay.

### Links

If a picture's file is a symbolic link when the run's turn comes, the run is refused, and changes no
picture. The message names the first such file in the manual's order. The folder itself may be a
link, and so may files that the manual doesn't name.

## The stand-in app

[demo/app.json](demo/app.json) uses every field. Those in bold are required.

| Of | Fields |
|-|-|
| The app | **name**, **start** (a screen), **screens** (by name), accent (`#rrggbb`), values (of a fresh account), sign_up_ms |
| A screen | **title**, text (lines, where `{X}` shows the value X), fields (each edits the value of its name), buttons, load_ms, slide_ms |
| A button | **label**, opens (a screen), sets (values), hangs (how many of a run's first clicks get no answer), crashes (how many after those end the session) |

## What's proved and what's tested

What's *proved* holds for every manual and app, and `stet prove` checks it. What's *only tested* has
been tried on examples, generated inputs or simulated failures, by `stet test --scripts`.

The proofs take the browser at its word, and are about the manual as it was read. So for everything
below, these jobs are only tested: reading the two files, drawing the screens, passing on just the
broken steps that the sessions found, printing the report in its order, and choosing the exit code.

### A picture shows its recipe

**Proved.** A picture is taken only when the session's actions since its reset, less those undone,
exactly match the recipe. An action counts only once the browser has confirmed it. It only counts as
undone if the manual's undo was used, and the earlier screen came back. A recipe's `back` is only
done by a session that has undone nothing since its reset. No two pictures have the same name, and
each is saved only with its own image.

**Only tested.** The stand-in does what it confirms, and ignores calls from before a reset. A
recipe's `back` leads where it would in a fresh account.

**Neither.** Without `--check-undos`, `retake` can't see an undo that leaves something behind on
another screen, or lands on one that only looks like the earlier one.

### A picture shows a screen that has settled

**Proved.** The screen was loaded, and looked the same five times in a row. The pauses between those
looks add up to at least `--settle`.

**Only tested.** A pause really lasts for its time, and a wait is given up at `--timeout`.

**Neither.** `retake` can't see a screen that changes and changes back between two looks, or one
that moves again after a rest longer than `--settle`.

### Your old pictures are safe

**Proved.** Nothing is saved until the sessions have finished. A picture beneath a broken step is
never written, and no picture is removed. A `new` picture has been flushed to the disk, and so has
the folder of an `unchanged` one.

No session starts until each picture's file has been looked up, with the folder locked, and none was
found to be a symbolic link. Each is looked up again when its picture is due to be saved, and is
`unsaved` if it's a link by then.

**Only tested.** A save leaves a whole picture after a crash, a power cut or a disk failure. Saving
one picture changes no other, even if their files are hard links to each other. A refusal names the
first link, and a folder with no such link isn't refused.

### The report says what happened to each picture

**Proved.** A picture is `unchanged` only if its file holds that image, and `new` only if the file
was missing or different and has been saved. It's `kept` or `missing` only beneath a broken step, by
whether its file exists.

**Checked on every run.** Each picture has an image to save, or is beneath a broken step. If not,
the run panics.

**Only tested.** A run comes to an end, and takes the pictures that it can.

### A step that's called broken really failed

**Proved.** A step is only called broken once it has failed in a session that has done just the
steps above it, and undone nothing since its reset. A fresh account is only called broken once a
sign-up has failed. No broken step is listed twice.

**Only tested.** It takes just three failures to break a step.

### A session recovers from a failure

**Proved.** If the app refuses a recipe's action, the stand-in's accounts don't change. The session
stays where it was, unless it has undone something since its reset. After any other failure, such as
a timeout, a session does nothing until it has been reset.

**Only tested.** A session that stays where it was tries again on the spot, and goes on with no new
account.

### You're told about bad undos

**Proved.** Each undo that fails is listed, and none is listed twice. The one exception is a `back`
that's carried out and settles on another screen, in a session that has undone something by a
`click` since it did that action.

**Only tested.** A bad undo isn't used for later pictures, and one that's excused stays in use. An
undo that works straight after its action isn't called bad, which is tried in generated apps with
Close buttons.

### `--check-undos` saves no picture that came after an undo

**Proved.** With that option, an image is only used if its session has undone nothing since its
reset. Just the images that came after an undo are held back to compare, each with all that had been
undone. A picture is found to be spoiled exactly when its two images differ, and no broken step is
above it.

**Only tested.** Just those pictures are taken again, and the stand-in gives a fresh account at each
of their resets.

### A routine means what it would if written out

**Proved.** A picture's `do` stands for exactly its routine's actions and undos, in order and at any
depth, with each value in its parameter's place. A routine's undo is refused exactly when the action
has a different one. Otherwise the action gets that undo, and no other undo changes.

**Only tested.** Routines are read correctly, their mistakes are refused, and the limits are kept.
Their actions go into the right places in the recipe, and every undo of a routine that's used is
declared. A manual means the same whichever line ends it has.

### A `fix` line points at the right line

**Proved.** When a `do` is written out, each action that was typed in a routine keeps that line. A
routine's line is listed to fix exactly when a picture got a broken step's failed action from it.
It's listed once, in order of line number, with the number of those pictures.

**Only tested.** That list relies on each recipe holding the right line for each of its actions.

### A run uses your latest files

**Proved.** The sessions go by the manual and the app as they were read after the folder was locked,
unless the input was found not to be a regular file.

**Only tested.** A second run waits for the first, and says so. A pipe is read just once, and an
input that's wrong at the start is refused without waiting.

### A run wastes little time

**Proved.** The route to a picture starts over only if the session needs a reset anyway, an action
in its way has no undo to use, or the recipe's `back` would come after an undo. When the list of
pictures to take is divided, no entry goes to two sessions.

**Only tested.** That list has each picture once, in a good order, and up to `--sessions` sessions
work at once. Sign-ups stay rare, because no good session is given up, and the route may use each
undo that hasn't failed, though none in a second taking.

### How it's tested

The tests of the whole command are in src/command/, with a file for each subject. Those of a single
module are beside it.

The worker alone, and the whole command, are compared with plain models on generated manuals and
faults. So are the recipes, undos and lines to fix of generated manuals with routines, and each
sign-up, action and undo of a lone session. Settling is tried on screens that change with the clock.
Simulations lose and delay calls, race sessions and runs, and fail the disk and the power. The
scripts in test/ run the built program on the example above, on two hundred pictures, on real links
and pipes, and on routines at and far past their limits.
