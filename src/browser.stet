// What the worker needs from a browser.
import ./manual { Action }

// A seat holds one live session, and each reset gives it a higher generation. A browser ignores
// calls for an earlier one, so an action that arrives late can't spoil the fresh account.
pub data SessionId { seat: Size, generation: Int }

pub data Frame { image: Text, is_loading: Bool }

// Callers set their own deadlines. A session is `gone` if it has crashed or been replaced. An
// action that's `refused` has changed nothing.
pub port Browser {
  reset(id: SessionId) within forever -> ready
  act(id: SessionId, action: Action) within forever -> done | refused(reason: Text) | gone
  look(id: SessionId) within forever -> shows(Frame) | gone
}
