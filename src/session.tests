import sim
import ./browser { Frame }
import ./fake_browser { FakeBrowser, Fault, Way, patience }
import ./samples { clicks }

with Browser = FakeBrowser.new()

fn session_after(letters: Str) -> Session {
  var session = Session.new(0, patience)
  session.reset()
  for action in clicks(letters) { session.perform(action) }
  session
}

test "a session knows its actions, less those undone" {
  expect Session.new(0, patience).actions() is none

  var session = session_after("ab")
  expect session.take_picture(clicks("ab")) == "<ab>"

  session.undo(:back)
  session.perform(:click("c"))
  expect session.take_picture(clicks("ac")) == "<ac>"

  session.reset()
  expect session.take_picture([]) == "<>"
  expect Browser.log == "!ab<c!"
}

test "a session knows what it has undone since its last reset" {
  var session = session_after("abc")
  expect session.undone().is_empty()

  session.undo(:back)
  session.undo(:back)
  session.perform(:click("c"))
  session.undo(:back)
  session.perform(:click("d"))
  expect session.undone() == Set.of(clicks("bc"))

  session.reset()
  expect session.undone().is_empty()
}

test "a picture waits for its screen to load and to stop moving" {
  Browser.loading_looks = each(0, 1, 20)
  Browser.moving_looks = each(0, 1, 20)
  expect session_after("a").take_picture(clicks("a")) == "<a>"
}

test "an action that's refused leaves the session where it was" {
  Browser.faults["ab"] = [Fault.refuse]
  var session = session_after("a")
  expect session.perform(:click("b")) fails :refused("no such button")
  expect session.take_picture(clicks("a")) == "<a>"

  session.perform(:click("b"))
  expect session.take_picture(clicks("ab")) == "<ab>"
  expect Browser.log == "!abb"
}

test "any other trouble with an action, and any with an undo, loses the session until it's reset" {
  (fault, expected) = each(
    (Fault.refuse, Trouble.refused("no such button")),
    (Fault.hang, Trouble.timed_out),
    (Fault.crash, Trouble.gone),
    (Fault.vanish, Trouble.gone),
    (Fault.flicker, Trouble.unsettled),
  )
  Browser.faults["ab"] = [fault]
  Browser.undo_faults["a"] = fault

  var session = session_after("a")
  if fault is not :refuse and each(true, false) {
    expect session.perform(:click("b")) fails trouble and trouble == expected
  } else {
    expect session.undo(:back) fails trouble and trouble == expected
  }

  expect session.actions() is none

  session.reset()
  expect session.take_picture([]) == "<>"
}

test "a reset that times out leaves the session lost" {
  var session = session_after("a")
  Browser.faults[""] = [Fault.hang]
  expect session.reset() fails :timed_out
  expect session.actions() is none
}

test "a reset that hangs is given up at the timeout" {
  sim.set_max_delay(0ms)
  Browser.faults[""] = [Fault.hang]
  start = Clock.monotonic()
  expect session_after("") fails :timed_out
  expect Clock.monotonic() - start == patience.timeout
}

test "an undo that doesn't bring back the screen leaves the session lost" {
  Browser.dead_ends.add("ab")
  var session = session_after("ab")
  expect session.undo(:back) fails :not_restored
  expect session.actions() is none
}

test "a `back` is only led astray by an undo by a click since its action" {
  (by, trouble) = each(
    (Way.click, Trouble.led_astray),
    (Way.fill, Trouble.not_restored),
    (Way.back, Trouble.not_restored),
  )
  Browser.dead_ends.add("a")
  var session = session_after("ab")
  session.undo(by.action())
  expect session.undo(:back) fails found and found == trouble
}

// A screen that changes with the clock, however often it's looked at. Each scene's image is its
// position, and the last image stays.
data Film { scenes: List<Scene>, start: MonotonicTime }
data Scene { lasts: Duration, is_loading: Bool = false }

Film is Browser {
  forward reset, act

  fn look(self, _id: SessionId) -> Browser.look {
    var end = @start
    for index, scene in @scenes {
      end += scene.lasts
      if Clock.monotonic() < end {
        return :shows(Frame { image: "{index}", is_loading: scene.is_loading })
      }
    }

    :shows(Frame { image: "the end", is_loading: false })
  }
}

fn pictured(scenes: [Scene], settle: Duration) -> Text {
  sim.set_max_delay(0ms)
  with Browser = Film { scenes, start: Clock.monotonic() } {
    settled_screen(SessionId { seat: 0, generation: 1 }, Patience { timeout: 10s, settle })
  }
}

test "a screen has settled once it's been still for the settling time, and no sooner" {
  settle = each(4ms, 100ms, 3s)
  expect pictured([Scene { lasts: settle }], settle) == "the end"
  expect pictured([Scene { lasts: settle + 1ms }], settle) == "0"
}

test "the time that a screen spends loading doesn't count as being still" {
  expect pictured([Scene { lasts: 1s, is_loading: true }], 100ms) == "the end"

  frame = Frame { image: "same", is_loading: false }
  Browser.look.answer_next(:shows(Frame { ..frame, is_loading: true }))
  for _ in 0..4 { Browser.look.answer_next(:shows(frame)) }
  expect session_after("").take_picture([]) == "<>"
}

type Milliseconds = Int where 1 <= it <= 300
type Scenes = List<(Milliseconds, Bool)> where it.size <= 8

test "no picture is of a scene that was loading, or that passed within the settling time" (
  generated: Scenes,
  settle_ms: Milliseconds,
) {
  scenes = generated.map(((ms, is_loading)) => Scene { lasts: 1ms * ms, is_loading })
  if pictured(scenes, 1ms * settle_ms).to_int() is some(index) {
    expect scenes[index].lasts > 1ms * settle_ms and not scenes[index].is_loading
  }
}

test "a screen that hasn't settled by the timeout is given up" {
  expect pictured([Scene { lasts: 9800ms, is_loading: true }], 100ms) == "the end"
  expect pictured([Scene { lasts: 9950ms, is_loading: true }], 100ms) fails :unsettled
}
