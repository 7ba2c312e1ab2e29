# Notes

## Open questions
- **How far is a declared undo trusted?** Here it has to bring back the very screen that was there
  before. One that does, but leaves something behind on another screen, spoils later pictures with
  no warning. Say that a redesign makes `click Inbox` mark the mail as read: after
  `undo click Inbox -> back`, another screen is pictured with "Unread 0" in place of "Unread 3". The
  alternative is to confirm each new picture from a fresh account, which after a full redesign
  gives up all the time that undos save.
- **What is a stand-in session?** The spec names no browser or app. Here it's a simulated session
  of an app that a JSON file describes, and its pictures are SVG. A redesign is an edit of that file.
- **Is one action that fails in two branches one broken step, or two?** Here it's two: a step is an
  action together with all the actions that lead up to it.
- **What if a step works in one session and then breaks in another?** Here it's broken, and all the
  old pictures beneath it stay, even those that had been retaken already. Failures in different
  sessions don't add up, so a button that crashes just three times is broken with one session, and
  may pass with four.
- **May one picture's file be a symbolic link to another's?** Here a link is never written through,
  and is `unsaved` if its picture differs. But it's called `kept` or `unchanged` even when the same
  run replaces the file that it leads to. The alternative is to refuse a folder with such links.

## Rules that must always hold
1. A picture shows my recipe and nothing else: it's taken only when the session's actions, less
   those undone, exactly match the recipe. Its `back` goes where it would in a fresh account.
2. No picture shows a screen that's still loading or moving.
3. A session that timed out mid-action, or got lost in any other way, is reset before it's used again.
4. A broken step never costs me an old picture: all those beneath it stay as they were.
5. I'm told about each broken step once, however many recipes and sessions run into it.
6. No picture is forgotten: each is reported as new, as unchanged, or beneath a broken step.
7. A crash or a full disk leaves each picture whole, either the old one or the new one.

## Other rules
- A step is broken once it has failed three times on the way to one picture. The second and third
  tries start from a fresh account.
- Every screen on the way has to settle, and not only those that are pictured.
- If a session can't get a fresh account in three tries, that's a broken step above every picture.
- An undo that fails for any reason is reported once, and isn't used for later pictures in that run.
- A picture is new if its file is missing or differs by a single byte.
- Nothing is saved until all the sessions have finished, so a run that's stopped before then
  changes no picture.
- Files in the folder that the manual doesn't name are left alone.
- A second run on the same folder waits for the first.
- Pictures are reported in the manual's order, and then broken steps and bad undos, each sorted.
- A run that both loses work and finds a broken step exits with 3.
- A control character in the report is replaced, so that the app's text can't add a line to it.
