import ./fake_browser { FakeBrowser, Fault, patience }
import ./samples { clicks }

with Browser = FakeBrowser.new()

fn session_after(letters: Str) -> Session {
  var session = Session.new(0, patience)
  session.reset()
  for action in clicks(letters) { session.perform(action) }
  session
}

test "a session knows its actions, less those undone" {
  expect Session.new(0, patience).actions() is none

  var session = session_after("ab")
  expect session.take_picture(clicks("ab")) == "<ab>"

  session.undo(:back)
  session.perform(:click("c"))
  expect session.take_picture(clicks("ac")) == "<ac>"

  session.reset()
  expect session.take_picture([]) == "<>"
  expect Browser.log == "!ab<c!"
}

test "a picture waits for its screen to load and to stop moving" {
  Browser.loading_looks = each(0, 1, 20)
  Browser.moving_looks = each(0, 1, 20)
  expect session_after("a").take_picture(clicks("a")) == "<a>"
}

test "any trouble leaves the session lost until it's reset" {
  (fault, expected) = each(
    (Fault.refuse, Trouble.refused("no such button")),
    (Fault.hang, Trouble.timed_out),
    (Fault.crash, Trouble.gone),
    (Fault.flicker, Trouble.unsettled),
  )
  Browser.faults["ab"] = [fault]

  var session = session_after("a")
  expect session.perform(:click("b")) fails trouble and trouble == expected
  expect session.actions() is none

  session.reset()
  expect session.take_picture([]) == "<>"
}

test "a reset that times out leaves the session lost" {
  var session = session_after("a")
  Browser.faults[""] = [Fault.hang]
  expect session.reset() fails :timed_out
  expect session.actions() is none
}

test "an undo that doesn't bring back the screen leaves the session lost" {
  Browser.dead_ends.add("ab")
  var session = session_after("ab")
  expect session.undo(:back) fails :not_restored
  expect session.actions() is none
}
