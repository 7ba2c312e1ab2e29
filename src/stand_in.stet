// A browser whose sessions are simulated: each has its own account of the stand-in app. They take
// real time to sign up, load and slide, and they hang or crash where the app's file says to.
import tasks
import ./app { Account, App, Button }
import ./browser { Browser, Frame, SessionId }
import ./drawing
import ./manual { Action }

// The account is none once the session has crashed.
data Seat { generation: Int, account: Account?, opened_at: MonotonicTime }

pub type Seats {
  app: App,
  by_number: Map<Size, Seat> = Map(),
  clicks: Map<(Text, Text), Int> = Map(),  // by screen and label, in all sessions together
}

pub fn Seats.new(take app: App) -> Seats { Seats { app } }

pub type Answer = done | refused(reason: Text) | gone | never_comes

// Returns how long signing up takes.
fn Seats.reset(edit self, id: SessionId, now: MonotonicTime) -> Duration {
  sign_up = Duration.from_ms(@app.sign_up_ms)
  is_stale = @by_number.get(id.seat) is some(seat) and seat.generation >= id.generation
  if not is_stale {
    @by_number[id.seat] = Seat {
      generation: id.generation,
      account: Account.fresh(@app),
      opened_at: now + sign_up,
    }
  }

  sign_up
}

fn Seats.act(edit self, id: SessionId, action: Action, now: MonotonicTime) -> Answer {
  // A session goes on after a refusal, so that can't leave a trace in any account.
  claim if result is :refused(_) { identical(self, old self) }

  edit seat = @by_number.get(id.seat) else return :gone
  if seat.generation != id.generation { return :gone }
  edit account = seat.account else return :gone

  from = copy account.screen
  clicked: read Button? =
    @app.screen_of(account).buttons.first_where(button => action == :click(button.label))
  account.apply(@app, action) catch refusal { return :refused(refusal.reason) }
  if account.screen != from { seat.opened_at = now }

  button = clicked else return :done
  edit clicks = @clicks.get_or_insert((from, button.label), 0)
  clicks += 1
  if clicks <= button.hangs { return :never_comes }
  if clicks > button.hangs + button.crashes { return :done }

  seat.account = none
  :gone
}

fn Seats.look(self, id: SessionId, now: MonotonicTime) -> Frame? {
  seat = try @by_number.get(id.seat)
  if seat.generation != id.generation { return none }
  account = try seat.account

  screen = @app.screen_of(account)
  open_ms = (now - seat.opened_at).ms()
  if open_ms < screen.load_ms {
    return Frame { image: drawing.loading(@app), is_loading: true }
  }

  // The content moves by a pixel every millisecond.
  slide = max(screen.load_ms + screen.slide_ms - open_ms, 0)
  Frame { image: drawing.screen(@app, account, slide), is_loading: false }
}

pub shared port Simulated = Seats { reset, act, look }

// The state is behind a port of its own, because a provider that holds shared state can't wait.
pub data StandIn {}

pub StandIn is Browser {
  fn reset(self, id: SessionId) -> Browser.reset {
    sign_up = Simulated.reset(id, Clock.monotonic())
    if tasks.sleep(sign_up) is :woke { :ready } else { :timed_out }
  }

  fn act(self, id: SessionId, action: Action) -> Browser.act {
    match Simulated.act(id, action, Clock.monotonic()) {
      :done => :done
      :refused(reason) => :refused(reason)
      :gone => :gone
      :never_comes => {
        _ = tasks.sleep(forever)
        :timed_out
      }
    }
  }

  fn look(self, id: SessionId) -> Browser.look {
    if Simulated.look(id, Clock.monotonic()) is some(frame) { :shows(frame) } else { :gone }
  }
}
