# retake

Retakes a manual's screenshots. Each picture has a recipe of actions from a fresh account. `retake`
merges the recipes into a tree, divides its branches among a few sessions, and moves between
branches by declared undos where it can. It waits for each screen to settle, rebuilds any session
that gets lost, and reports new pictures, unchanged ones and broken steps.

The sessions are stand-ins: they simulate an app that a JSON file describes, and draw it as SVG.

## Running it

    stet build    # writes tmp/main
    tmp/main demo/manual.txt demo/app.json tmp/shots

That takes a few seconds, since one of the demo's buttons hangs once. Now redesign the app:

    sed 's/"Team"/"People"/; s/Your profile/About you/' demo/app.json > tmp/redesign.json
    tmp/main demo/manual.txt tmp/redesign.json tmp/shots

```text
unchanged  dashboard
unchanged  invoice-form
unchanged  invoice-customer
unchanged  invoice-sent
unchanged  reports
new        profile
kept       team
kept       team-invited
broken     click Settings > click Team: 'Settings' has no button 'Team' (2 pictures beneath it)
fix        demo/manual.txt:23 in team (2 pictures)
1 new, 5 unchanged, 2 kept, 1 broken step
```

A picture beneath a broken step is `kept`, or `missing` if there's no old one. One whose file can't
be read or written is `unsaved`. A `bad undo` line names an undo that failed, which only costs time.
A `fix` line names the line of a [routine](#routines) where a broken step was typed.

If a picture's file is a symbolic link when the run's [turn](#several-runs-on-one-folder) comes, the
run is refused, and changes no picture. The message names the first such file in the manual's order.
The folder itself may be a link, and so may files that the manual doesn't name.

| Option | Default | Meaning |
|-|-|-|
| `-j`, `--sessions N` | 4 | The most sessions at once |
| `--timeout TIME` | 5s | How long to wait for an action, and then again for its screen |
| `--settle TIME` | 100ms | How long a screen has to stay still, from 1ms to half the timeout |
| `--check-undos` | off | Take each picture that came after an undo again, without undos |

It exits with 0 if every picture was taken, 1 if a step is broken or a picture is spoiled, 2 if it
couldn't start, and 3 if a picture or the report couldn't be written.

## Several runs on one folder

Runs take turns. One that has to wait prints `retake: waiting for another run on FOLDER` on standard
error, once.

A run uses the manual and the app as they are when its turn comes. If either is wrong by then, the
run is refused, and changes no picture. One that's wrong at the start is refused at once, before the
folder is touched. There are two limits:

- An input that can only be read once, such as a pipe, is used as it was first read.
- Waiting runs may go in any order. So if they name different files, or read pipes, the last one
  that you started may not be the one whose pictures stay.

## When an action fails

A step is broken once it has failed three times. If the app refuses a recipe's action, as when its
button or field is gone, the session tries it again on the spot. It then goes on to its next picture
from just before that action, as it would after taking a picture there.

A failure only costs a new account if:

- the session has undone something since its reset, since the undo may be to blame. That failure is
  the first of the three, and any further refusals are tried on the spot.
- the action timed out, the session crashed or the screen didn't settle. The action may have taken
  effect, so there's no telling where the session stands.
- it was an undo or a sign-up that failed.

## Checking your undos

An ordinary run trusts an undo that brings back the earlier screen. If a redesign makes
`click Inbox` mark the mail as read, `undo click Inbox -> back` still does that, but a later picture
shows "Unread 0" in place of "Unread 3", with no warning.

So use `--check-undos` after a redesign, and for any run that you publish from. The pictures are
first taken as usual. Then each one whose session had undone something since its reset is taken
again, by a session that hasn't. The second image is the one that's compared with the file and
saved. This can take as long as an ordinary run and a run without undos together.

A picture is *spoiled* if its two images differ and it isn't beneath a broken step:

```text
new        inbox
new        status
spoiled    status: after undoing click Inbox
2 new, 0 unchanged, 0 broken steps, 1 spoiled
```

The saved picture is the right one. The line lists all that the first session had undone since its
reset, so look among those for the undo to mend or remove.

A run with nothing spoiled vouches for its own pictures, but not for your undos: another run may use
them in another order.

Each picture's list of undone actions is held until the end, so a check of a very large manual needs
much memory: about 400 MB if one session takes 2,000 pictures, each with its own undo.

## The manual

```text
# A comment has a line to itself.
undo click Settings -> back
undo click Profile -> back

picture profile
  click Settings
  click Profile
  fill Name = Grace
```

A line ends in LF, CR LF or a lone CR, in any mix.

The actions are `click LABEL`, `fill FIELD = TEXT` and `back`. A picture's name is made of a to z,
0 to 9, `-` and `_`, and it's saved as NAME.svg. Declare an undo only if it takes back all that the
action did: `retake` checks that the earlier screen returns, but can't see the other screens.
If an undo leaves something behind there, later pictures show it, unless you use `--check-undos`.

An undo may also change the browser's history, as a click of Cancel does. So a session starts over
rather than do a recipe's `back` after an undo. An undo by `back` is still tried there.

Say that it lands on another screen, and that the session has undone something by a `click` since it
did the action that's being undone. The click may be to blame, so the session starts over, but the
undo isn't reported, and stays in use for later pictures. A bad undo can go unreported there.

## Routines

Steps that many recipes share can be typed once, as in [demo/manual.txt](demo/manual.txt):

```text
routine open: label
  click {label}
  undo click {label} -> back

routine page: area | page
  do open: Workspace
  do open: {area}
  do open: {page}

picture plans
  do page: Billing | Plans
  click Save
```

- `routine NAME`, or `routine NAME: PARAMETER | PARAMETER…`, can go anywhere in the manual. These
  names are spelled like pictures' names, and a routine and a picture may share one.
- `do NAME`, or `do NAME: VALUE | VALUE…`, in a picture or a routine, stands for that routine's
  lines. Values are trimmed, and can't be empty or hold `|`.
- In a routine, `{parameter}` in a label, field, text or value stands for its value. A value is only
  ever text, so its `=`, `->` or braces mean nothing. Braces in a picture's own lines, or around
  anything but a name, are plain text.
- An indented `undo` in a routine declares that undo for the whole manual, for each use that a
  picture makes of the routine. It may repeat another undo exactly. `do` can't be part of an undo.

Everything else goes by the written-out actions, so a step is one step whether a routine gave it or
you typed it.

If the app renames Workspace, the broken step is followed by the line to fix, with the number of
pictures that got the failed action from it:

```text
fix        manual.txt:6 in page (1 picture)
```

That's line 6 and not line 2, because a label or field that's nothing but one `{parameter}` was
typed where its value was. A picture's own lines get no `fix` line.

A manual is refused, with a line that's at fault and before the folder is touched, if it has:

- two routines with one name, or a repeated parameter
- a `do` with an unknown routine, an empty value or the wrong number of values
- a `{name}` in a routine that has no such parameter
- a routine that uses itself, directly or through others
- two different undos for one action
- pictures that would take more than 100,000 lines of routines to write out, counting `do` and
  `undo` lines and each use, or a value of more than 1,000 bytes

The first four count even in a routine that no picture uses.

There's no limit on a written-out label, field or text. So a manual that repeats long values in its
lines can be within both limits, and still need more memory than you have.

## The stand-in app

[demo/app.json](demo/app.json) uses every field. Those in bold are required.

| Of | Fields |
|-|-|
| The app | **name**, **start** (a screen), **screens** (by name), accent (`#rrggbb`), values (of a fresh account), sign_up_ms |
| A screen | **title**, text (lines, where `{X}` shows the value X), fields (each edits the value of its name), buttons, load_ms, slide_ms |
| A button | **label**, opens (a screen), sets (values), hangs (how many of a run's first clicks get no answer), crashes (how many after those end the session) |

## What's proved and what's tested

The proofs take the browser at its word, and are about the manual as it was read. Two jobs are
only tested, for all the rules below: passing on just the broken steps that the sessions found, and
printing the report.

A session is *reset* when it gets a fresh account, and *lost* while it needs one.

| Proved | Only tested |
|-|-|
| A picture is taken only when the session's actions since its reset, less those undone, exactly match the recipe. An action counts only once the browser has confirmed it. | That the stand-in does what it confirms, and ignores calls from before a reset |
| A picture shows a screen that was loaded, and looked the same five times in a row. The pauses between those looks add up to at least `--settle`. | That a pause really lasts for its time |
| An action only counts as undone if the manual's undo was used, and the earlier screen came back. | That a bad undo isn't used for later pictures |
| Each failure of an undo is listed, except when a `back` is carried out and another screen settles, in a session that has undone something by a `click` since it did that action. | That such an undo stays in use, and that undos which work straight after their actions aren't called bad, in generated apps with Close buttons |
| A recipe's `back` is only done by a session that has undone nothing since its reset. | That it then leads where it would in a fresh account |
| If the app refuses a recipe's action, the stand-in's accounts don't change. The session stays where it was, unless it has undone something since its reset. | That the session then tries again on the spot, and goes on with no new account |
| After any other failure, such as a timeout, a session is lost, and does nothing until it has been reset. | That a wait is given up at `--timeout` |
| A step is only called broken once it has failed in a session that has done just the steps above it, and undone nothing since its reset. A fresh account is only called broken once a sign-up has failed. | That it takes just three failures |
| The route to a picture starts over only if the session is lost, an action in its way has no undo to use, or the recipe's `back` would come after an undo. | That sign-ups stay rare: the route may use each undo that hasn't failed (but none in a second taking), no good session is given up, and the pictures come in a good order |
| When the list of pictures to take is divided, no entry goes to two sessions. | That the list has each picture once, and that up to `--sessions` sessions work at once |
| With `--check-undos`, an image is only used if its session has undone nothing since its reset. Just the images that came after an undo are held back to compare, each with all that had been undone. | That just those pictures are taken again, and that the stand-in gives a fresh account at each of their resets |
| A picture is found to be spoiled exactly when its two images differ, and no broken step is above it. | The exit code that follows |
| A picture's `do` stands for exactly its routine's actions and undos, in order and at any depth, with each value in its parameter's place. Each action that was typed in a routine keeps that line. | Reading the routines, refusing mistakes, keeping to the limits, and putting the actions and their lines into the recipe |
| A routine's undo is refused exactly when the action has a different one. Otherwise the action gets that undo, and no other undo changes. | That every undo of a routine that's used goes through this |
| A routine's line is listed to fix exactly when a picture got a broken step's failed action from it. It's listed once, in order of line number, with the number of those pictures. | That each recipe holds the right lines, as above |
| No broken step or bad undo is listed twice. | Their order |
| The sessions go by the manual and the app as they were read after the folder was locked, unless the input was found not to be a regular file. | That a pipe is read just once, and that an input that's wrong at the start is refused without waiting |
| Nothing is saved until the sessions have finished. A picture beneath a broken step is never written, and no picture is removed. | That a second run waits for the first, and says so |
| No two pictures have the same name, and each is saved only with its own image. | That saving one picture changes no other, even if their files are hard links to each other |
| No session starts until each picture's file has been looked up, with the folder locked, and none was found to be a symbolic link. Each is looked up again when its picture is due to be saved, and is `unsaved` if it's a link by then. | Which link a refusal names, and that a folder with no such link isn't refused |
| A picture is `unchanged` only if its file holds that image, and `new` only if the file was missing or different and has been saved. It's `kept` or `missing` only beneath a broken step, by whether its file exists. | |
| A `new` picture has been flushed to the disk, and so has the folder of an `unchanged` one. | That a save leaves a whole picture after a crash, a power cut or a disk failure |

Checked on every run: each picture has an image to save, or is beneath a broken step. If not, the
run panics.

Also only tested: reading the two files, that a manual means the same with any line ends, the
drawing, the exit codes, and that a run ends and takes the pictures that it can. The worker alone,
and the whole command, are compared with plain models on generated manuals and faults, and so are
the recipes, undos and lines to fix of generated manuals with routines. So is each sign-up, action
and undo of a lone session, with and without failures. Settling is tried on screens that change with
the clock. Simulations lose and delay calls, race sessions and runs, and fail the disk and the
power. Scripts run two hundred pictures through the built program, and routines at and far past
their limits.

Neither proved nor tested, since `retake` can't see them: a screen that changes and changes back
between two looks, one that moves again after a rest longer than `--settle`, and, without
`--check-undos`, an undo that leaves something behind on another screen, or lands on one that only
looks like the earlier one.
