import ./app

const source = `
  {
    "name": "Acme", "start": "home", "sign_up_ms": 300,
    "screens": {
      "home": {
        "title": "Home",
        "buttons": [
          {"label": "Reports", "opens": "reports"},
          {"label": "Export", "opens": "export", "hangs": 1, "crashes": 1}
        ]
      },
      "reports": {"title": "Reports", "load_ms": 200, "slide_ms": 200},
      "export": {"title": "Export"}
    }
  }
  `

const first = SessionId { seat: 0, generation: 1 }

with Simulated = Seats.new(app.parse(source))
with Browser = StandIn {}

fn frame_of(id: SessionId) -> Frame {
  :shows(frame) = Browser.look(id) else panic("the session is gone")
  frame
}

fn is_on(id: SessionId, title: Str) -> Bool { frame_of(id).image.contains("'bold'>{title}<") }

test "signing up takes time, and a screen loads, slides and then stays still" {
  expect tasks.limit_waits(200ms, () => Browser.reset(first)) == :timed_out

  second = SessionId { seat: 0, generation: 2 }
  expect Browser.reset(second) == :ready
  expect Browser.act(second, :click("Reports")) == :done
  frames = List.filled_by(7, _ => {
    frame = frame_of(second)
    _ = tasks.sleep(90ms)
    frame
  })

  expect frames.map(frame => frame.is_loading) == [true, true, true, false, false, false, false]
  expect frames[3] != frames[4] and frames[4] != frames[5] and frames[5] == frames[6]
}

test "each seat has an account of its own" {
  other = SessionId { seat: 1, generation: 1 }
  expect Browser.reset(first) == :ready and Browser.reset(other) == :ready
  expect Browser.act(first, :click("Reports")) == :done
  expect is_on(other, "Home")
  expect Browser.act(other, :back) == :refused("there's no screen to go back to")
}

test "calls for an earlier generation change nothing" {
  second = SessionId { seat: 0, generation: 2 }
  expect Browser.reset(second) == :ready and Browser.reset(first) == :ready
  expect Browser.act(first, :click("Reports")) == :gone and Browser.look(first) == :gone
  expect is_on(second, "Home")
}

test "a reset that arrives twice doesn't wipe the account" {
  expect Browser.reset(first) == :ready and Browser.act(first, :click("Reports")) == :done
  expect Browser.reset(first) == :ready
  expect is_on(first, "Reports")
}

const slow_form = `
  {
    "name": "Acme", "start": "home", "sign_up_ms": 300,
    "screens": {
      "home": {
        "title": "Home", "load_ms": 200, "fields": ["Name"],
        "buttons": [{"label": "Next", "opens": "last"}]
      },
      "last": {"title": "Last", "buttons": [{"label": "Next", "crashes": 1}]}
    }
  }
  `

test "a screen starts to load when it opens, and at no other time"
    with Simulated = Seats.new(app.parse(slow_form)), Browser = StandIn {} {
  expect Browser.reset(first) == :ready and frame_of(first).is_loading

  _ = tasks.sleep(200ms)
  expect Browser.act(first, :fill("Name", "Ada")) == :done and not frame_of(first).is_loading
}

test "buttons with the same label count their clicks apart"
    with Simulated = Seats.new(app.parse(slow_form)), Browser = StandIn {} {
  expect Browser.reset(first) == :ready and Browser.act(first, :click("Next")) == :done
  expect Browser.act(first, :click("Next")) == :gone
}

test "a button hangs after taking effect, then crashes, and then works" {
  expect Browser.reset(first) == :ready
  expect tasks.limit_waits(1s, () => Browser.act(first, :click("Export"))) == :timed_out
  expect is_on(first, "Export")

  expect Browser.act(first, :back) == :done
  expect Browser.act(first, :click("Export")) == :gone and Browser.look(first) == :gone
  expect Browser.act(first, :back) == :gone

  second = SessionId { seat: 0, generation: 2 }
  expect Browser.reset(second) == :ready and Browser.act(second, :click("Export")) == :done
}
