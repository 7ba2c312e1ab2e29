# retake

Retakes a manual's screenshots. Each picture has a recipe of actions from a fresh account. `retake`
merges the recipes into a tree, divides its branches among a few sessions, and moves between
branches by declared undos where it can. It waits for each screen to settle, rebuilds any session
that gets lost, and reports new pictures, unchanged ones and broken steps.

The sessions are stand-ins: they simulate an app that a JSON file describes, and draw it as SVG.

## Running it

    stet build    # writes tmp/main
    tmp/main demo/manual.txt demo/app.json tmp/shots

That takes a few seconds, since one of the demo's buttons hangs once. Now redesign the app:

    sed 's/"Team"/"People"/; s/Your profile/About you/' demo/app.json > tmp/redesign.json
    tmp/main demo/manual.txt tmp/redesign.json tmp/shots

```text
unchanged  dashboard
unchanged  invoice-form
unchanged  invoice-customer
unchanged  invoice-sent
unchanged  reports
new        profile
kept       team
kept       team-invited
broken     click Settings > click Team: 'Settings' has no button 'Team' (2 pictures beneath it)
1 new, 5 unchanged, 2 kept, 1 broken step
```

A picture beneath a broken step is `kept`, or `missing` if there's no old one. One whose file can't
be read or written is `unsaved`. A `bad undo` line names an undo that failed, which only costs time.

| Option | Default | Meaning |
|-|-|-|
| `-j`, `--sessions N` | 4 | The most sessions at once |
| `--timeout TIME` | 5s | How long to wait for an action, and then again for its screen |
| `--settle TIME` | 100ms | How long a screen has to stay still, from 1ms to half the timeout |

It exits with 0 if every picture was taken, 1 if a step is broken, 2 if it couldn't start, and 3 if
a picture or the report couldn't be written.

## The manual

```text
# A comment has a line to itself.
undo click Settings -> back
undo click Profile -> back

picture profile
  click Settings
  click Profile
  fill Name = Grace
```

The actions are `click LABEL`, `fill FIELD = TEXT` and `back`. A picture's name is made of a to z,
0 to 9, `-` and `_`, and it's saved as NAME.svg. Declare an undo only if it takes back all that the
action did: `retake` checks that the earlier screen returns, but can't see the other screens.

## The stand-in app

[demo/app.json](demo/app.json) uses every field. Those in bold are required.

| Of | Fields |
|-|-|
| The app | **name**, **start** (a screen), **screens** (by name), accent (`#rrggbb`), values (of a fresh account), sign_up_ms |
| A screen | **title**, text (lines, where `{X}` shows the value X), fields (each edits the value of its name), buttons, load_ms, slide_ms |
| A button | **label**, opens (a screen), sets (values), hangs (how many of a run's first clicks get no answer), crashes (how many after those end the session) |

## What's proved and what's tested

Proved:
- A picture is taken only when the session's actions since its reset, less those undone, exactly
  match the recipe. An action counts only once the browser has confirmed it, and only the manual's
  undo for it can take it back.
- After a timeout or any other trouble, a session does nothing until it has been reset.
- No picture is of a screen that says it's loading.
- A picture beneath a step that's listed as broken is never written, and no picture is removed.
- No broken step is listed twice, and no picture is handed to two sessions.
- A picture counts as unchanged only if its file holds the image that was taken.

Checked on every run: each picture was taken, or is beneath a broken step.

Only tested: reading the two files, the tree, the stand-in and its drawing, waiting for movement to
stop, noticing a bad undo, deciding that a step is broken, passing each image on to be saved, and
printing the report. The worker is compared with a plain model on generated manuals and faults, and
simulated with lost and late calls. Saving is simulated with crashes, power cuts and a failing disk.
A script runs two hundred pictures through the built program.
