// A browser whose screen spells out what has really been done to a session: "<ab>" after clicks
// of a and b. `back` undoes the latest click, and so does each other Way. Troubles are set by the
// letters that lead to them.
import sim
import ./browser { Browser, Frame, SessionId }
import ./manual { Action }
import ./session { Patience }

pub const patience = Patience { timeout: 2s, settle: 100ms }

pub type Fault =
  | refuse
  | hang
  | crash
  | vanish  // the call is answered, and then the session crashes
  | flicker

// The ways to undo, and how the log spells each.
pub table Way | mark: Str {
  back        | "<"
  click       | "-"
  fill        | "="
}

pub fn Way.action(self) -> Action {
  match self {
    :back => :back
    :click => :click("Close")
    :fill => :fill("Name", "")
  }
}

data Tab {
  generation: Int,
  letters: Text = "",
  looks: Int = 0,
  is_spoiled: Bool = false,
  has_leaked: Bool = false,
}

pub shared type FakeBrowser {
  pub faults: Map<Text, List<Fault?>> = Map(),  // for each visit in turn, and then none
  pub undo_faults: Map<Text, Fault> = Map(),  // for every undo from there
  pub dead_ends: Set<Text> = Set(),  // where an undo does nothing
  pub leaks: Set<Text> = Set(),  // where an undo turns all later clicks into capitals
  pub loading_looks: Int = 0,  // how many looks find a screen loading
  pub moving_looks: Int = 0,  // and how many more find it moving
  pub log: Text = "",  // every call that had an effect: ! for a reset, a Way's mark or a letter
  tabs: Map<Size, Tab> = Map(),
  flickering: Set<Size> = Set(),
}

pub fn FakeBrowser.new() -> FakeBrowser { FakeBrowser {} }

pub fn FakeBrowser.seats_used(self) -> Int { @tabs.size }

// Enough of a fault to outlast any number of tries.
pub fn always_fault(fault: Fault) -> List<Fault?> { List.filled(200, some(fault)) }

pub FakeBrowser is Browser {
  fn reset(edit self, id: SessionId) -> Browser.reset {
    if @tabs.get(id.seat) is some(tab) and tab.generation >= id.generation { return :ready }
    @tabs[id.seat] = Tab { generation: id.generation }
    @log += "!"
    _ = @arrive(id.seat)
    :ready
  }

  fn act(edit self, id: SessionId, action: Action) -> Browser.act {
    edit tab = @tabs.get(id.seat) else return :gone
    if tab.generation != id.generation { return :gone }
    expect not tab.is_spoiled  // A session that hung or crashed is never used again.

    tab.looks = 0
    way = Way.all.first_where(way => way.action() == action) else {
      :click(letter) = action else panic("any other action is a click")
      tab.letters += if tab.has_leaked { letter.upper_ascii() } else { letter }
      @log += letter
      return @arrive(id.seat)
    }

    if @leaks.has(tab.letters) { tab.has_leaked = true }
    fault = copy @undo_faults.get(tab.letters)
    if fault != :refuse and not @dead_ends.has(tab.letters) { _ = tab.letters.pop() }
    @log += way.mark
    @suffer(id.seat, fault)
  }

  fn look(edit self, id: SessionId) -> Browser.look {
    edit tab = @tabs.get(id.seat) else return :gone
    if tab.generation != id.generation or tab.is_spoiled { return :gone }

    tab.looks += 1
    if tab.looks <= @loading_looks { return :shows(Frame { image: "loading", is_loading: true }) }
    is_moving = tab.looks <= @loading_looks + @moving_looks or @flickering.has(id.seat)

    // A moving screen pauses, so that two looks in a row may agree.
    image = if is_moving { "moving {tab.looks / 2}" } else { "<{tab.letters}>" }
    :shows(Frame { image, is_loading: false })
  }
}

fn FakeBrowser.arrive(edit self, seat: Size) -> Browser.act {
  @flickering.swap_remove(seat)
  edit tab = @tabs.get(seat) else panic("the caller found this tab")
  edit faults = @faults.get(tab.letters) else return :done
  if faults.is_empty() { return :done }

  fault = faults.remove(0)
  if fault == :refuse { _ = tab.letters.pop() }
  @suffer(seat, fault)
}

fn FakeBrowser.suffer(edit self, seat: Size, fault: Fault?) -> Browser.act {
  edit tab = @tabs.get(seat) else panic("the caller found this tab")
  match fault {
    none => :done
    some(:refuse) => :refused("no such button")
    some(:hang) => {
      tab.is_spoiled = true
      Sim.delay(60_000)
      :done
    }
    some(:crash) => {
      tab.is_spoiled = true
      :gone
    }
    some(:vanish) => {
      tab.is_spoiled = true
      :done
    }
    some(:flicker) => {
      @flickering.add(seat)
      :done
    }
  }
}
