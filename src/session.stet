// One live session, and what's known of its state. Nothing else calls the browser.
import tasks
import ./browser { Browser, SessionId }
import ./manual { Action }

// A screen has to look the same at the start of the settling time and after each of these parts.
const settling_parts = 4

pub data Patience {
  timeout: Duration,  // for an action or a reset to be answered, and then for its screen to settle
  settle: Duration,   // how long a screen has to stay still
}

pub type Trouble =
  | refused(reason: Text)
  | timed_out
  | unsettled
  | gone
  | not_restored  // an undo landed on another screen
  | led_astray    // so did a `back`, but the browser's history may be to blame

pub Trouble is Shown {
  fn text(self) -> Text {
    match self {
      :refused(reason) => reason
      :timed_out => "it timed out"
      :unsettled => "the screen didn't settle"
      :gone => "the session crashed"
      :not_restored | :led_astray => "it didn't bring back the screen"
    }
  }
}

// `screens` has the settled screen of the fresh account, and the one after each action.
//
// An undo by a click, as of Cancel, may add to the browser's history. That puts the history in
// doubt for each action that was done before it, since `back` may no longer undo that action.
type Trail {
  actions: List<Action>,
  screens: List<Text>,
  undone: Set<Action> = Set(),
  history_in_doubt: Size = 0,  // for this many of the actions, counting from the first
}
  claim @screens.size == @actions.size + 1
  claim @history_in_doubt <= @actions.size

// The trail is none while the session is lost. A method takes it out before it calls the browser,
// and only puts it back once it knows where the session stands. So a failure leaves the session
// lost, unless it's the refusal of a recipe's action.
pub type Session { pub readonly id: SessionId, patience: Patience, trail: Trail? = none }

// A session is lost until its first reset.
pub fn Session.new(seat: Size, patience: Patience) -> Session {
  Session { id: SessionId { seat, generation: 0 }, patience }
}

// Returns the actions since the last reset, less those undone, or none if the session is lost.
pub fn Session.actions(self) -> [Action]? {
  trail = try @trail
  trail.actions[..]
}

// An undo brings back the earlier screen, but may leave the browser with a different history, as a
// click of Cancel does. So until the next reset, there's no telling where `back` leads.
pub fn Session.has_undone(self) -> Bool { @trail is some(trail) and not trail.undone.is_empty() }

// Returns the actions that have been undone since the last reset.
pub fn Session.undone(self) -> Set<Action> {
  claim result.is_empty() == not @has_undone()

  if @trail is some(trail) { trail.undone } else { Set() }
}

// Something has been undone by a click since the action at this position was done.
spec fn Session.is_history_in_doubt(self, position: Size) -> Bool {
  @trail is some(trail) and position < trail.history_in_doubt
}

// The screen that the session last settled on.
spec fn Session.is_showing(self, image: Text) -> Bool {
  @trail is some(trail) and trail.screens.last() == image
}

// The screen of the fresh account, and the one after each action that hasn't been undone.
spec fn Session.screens(self) -> [Text] {
  if @trail is some(trail) { trail.screens } else { [] }
}

pub fn Session.reset(edit self) {
  claim @id.seat == old @id.seat and @id.generation > old @id.generation
  claim if fails { @actions() is none }
  claim if succeeds {
    Browser.reset(id: @id) returned :ready and @actions() is some(actions) and actions.is_empty()
  }

  claim if succeeds {
    last settled_screen(id: @id) returned image and @is_showing(image)
  }

  claim not @has_undone()
  claim Browser.act never called

  @trail = none
  @id.generation += 1
  :ready =
    tasks.limit_waits(@patience.timeout, () => Browser.reset(@id)) else fail Trouble.timed_out
  @trail = Trail { actions: [], screens: [settled_screen(@id, @patience)] }
}

// The session is then lost, so nothing more is done in it until it has been reset.
pub fn Session.abandon(edit self) { @trail = none }

// An action that's refused leaves the session where it was. After any other trouble it may have
// taken effect, or may yet, so the session is lost.
pub fn Session.perform(edit self, action: Action) {
  proved require @actions() is not none
  proved require if action is :back { not @has_undone() }
  claim @id == old @id
  claim if succeeds { @has_undone() == (old self).has_undone() }
  claim if succeeds { identical(@undone(), (old self).undone()) }
  claim if succeeds and (old self).actions() is some(earlier) {
    not @is_history_in_doubt(earlier.size) and every position in 0..earlier.size {
      @is_history_in_doubt(position) == (old self).is_history_in_doubt(position)
    }
  }

  claim before Browser.act(id, sent) { id == old @id and sent == action }
  claim Browser.act.calls.size == 1
  claim if fails {
    if Browser.act returned :refused(_) { identical(self, old self) } else { @actions() is none }
  }

  claim if succeeds {
    Browser.act returned :done
      and (old self).actions() is some(earlier)
      and @actions() is some(actions)
      and actions == earlier + [action]
      and @screens().starts_with((old self).screens())
  }

  claim if succeeds {
    last settled_screen(id: @id) returned image and @is_showing(image)
  }

  claim before settled_screen(_, _) { Browser.act returned :done }

  trail = @trail.take() else panic("a lost session has to be reset first")
  send(@id, action, @patience.timeout) catch trouble {
    if trouble is :refused(_) { @trail = trail }
    fail trouble
  }

  screen = settled_screen(@id, @patience)
  @trail = Trail { ..trail, actions: trail.actions + [action], screens: trail.screens + [screen] }
}

// Undoes the latest action by another. A redesign may have changed what that one does, so it only
// counts if it brings back the earlier screen.
pub fn Session.undo(edit self, by: Action) {
  proved require @actions() is some(done) and not done.is_empty()
  claim @id == old @id
  claim if succeeds { @has_undone() }
  claim if succeeds {
    (old self).actions() is some(earlier) and every action: Action {
      @undone().has(action) == ((old self).undone().has(action) or earlier.last() == action)
    }
  }

  claim if succeeds and @actions() is some(actions) {
    every position in 0..actions.size {
      @is_history_in_doubt(position)
        == (by is :click(_) or (old self).is_history_in_doubt(position))
    }
  }

  // These two troubles mean just that the undo was carried out, and another screen settled.
  claim (fails Trouble.not_restored or fails Trouble.led_astray)
    == (any settled_screen(_, _) returned image {
      earlier = (old self).screens()
      image != earlier[earlier.size - 2]
    })

  // It was led astray exactly if it's a `back`, and the latest action's history is in doubt.
  claim if fails Trouble.not_restored or fails Trouble.led_astray {
    (old self).actions() is some(earlier)
      and (fails Trouble.led_astray)
        == (by is :back and (old self).is_history_in_doubt(earlier.size - 1))
  }

  claim before Browser.act(id, sent) { id == old @id and sent == by }
  claim Browser.act.calls.size == 1
  claim if fails { @actions() is none }
  claim if succeeds {
    Browser.act returned :done
      and (old self).actions() is some(earlier)
      and @actions() is some(actions)
      and actions == earlier[..earlier.size - 1]
      and (old self).screens().starts_with(@screens())
  }

  claim if succeeds {
    last settled_screen(id: @id) returned image and @is_showing(image)
  }

  claim before settled_screen(_, _) { Browser.act returned :done }

  trail = @trail.take() else panic("a lost session has to be reset first")
  send(@id, by, @patience.timeout)
  screen = settled_screen(@id, @patience)

  Trail { actions, screens, undone, history_in_doubt } = take trail
  left = actions.size - 1
  if screen != screens[left] {
    fail if by is :back and left < history_in_doubt {
      Trouble.led_astray
    } else {
      Trouble.not_restored
    }
  }

  var all_undone = undone
  all_undone.add(actions[left])
  @trail = Trail {
    actions: actions[..left],
    screens: screens[..left + 1],
    undone: all_undone,
    history_in_doubt: if by is :click(_) { left } else { min(history_in_doubt, left) },
  }
}

// The picture is the very frame that settled, since a later one could have moved again.
pub fn Session.take_picture(self, recipe: [Action]) -> Text {
  proved require @actions() == recipe
  claim @is_showing(result)

  trail = @trail else panic("a lost session has no picture")
  trail.screens[recipe.size]
}

fn send(id: SessionId, action: Action, timeout: Duration) {
  match tasks.limit_waits(timeout, () => Browser.act(id, action)) {
    :done => {}
    :refused(reason) => fail Trouble.refused(reason)
    :gone => fail Trouble.gone
    :timed_out | :canceled | :malformed => fail Trouble.timed_out
  }
}

fn settled_screen(id: SessionId, patience: Patience) -> Text {
  claim if succeeds {
    last Browser.look(id: id) returned :shows(frame)
      and not frame.is_loading
      and frame.image == result
  }

  claim if succeeds {
    watch_until_still(id: id, settle: patience.settle) returned result
  }

  tasks.limit_waits(patience.timeout, () => watch_until_still(id, patience.settle))
}

fn watch_until_still(id: SessionId, settle: Duration) -> Text {
  // The numbers are written out, so that a change to `settling_parts` can't weaken these claims.
  claim if succeeds { was_still(5, result) }

  // A whole pause comes between any two looks, and four pauses make up the settling time.
  claim before Browser.look(seen) {
    seen == id and pause.calls.size == Browser.look.calls.size and pause never failed
  }

  claim before pause(time) { time * 4 >= settle }

  part = settle.round_up(1us * settling_parts) / settling_parts
  var previous: Text? = none, still_parts = 0
  loop {
    invariant 0 <= still_parts < settling_parts
    invariant if previous is some(image) { was_still(still_parts + 1, image) }

    frame = match Browser.look(id) {
      :shows(shown) => shown
      :gone => fail Trouble.gone
      :timed_out | :canceled | :malformed => fail Trouble.unsettled
    }

    still_parts = if not frame.is_loading and previous == frame.image { still_parts + 1 } else { 0 }
    if still_parts == settling_parts { return frame.image }

    previous = if frame.is_loading { none } else { frame.image }
    pause(part)
  }
}

fn pause(time: Duration) {
  if tasks.sleep(time) is not :woke { fail Trouble.unsettled }
}

// The latest `count` looks all found this image, and none of them found it loading.
spec fn was_still(count: Int, image: Text) -> Bool {
  looks = Browser.look.calls
  count <= looks.size and every index in looks.size - count..looks.size {
    looks[index].result is some(:shows(frame)) and not frame.is_loading and frame.image == image
  }
}
