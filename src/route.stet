// How a session gets from where it is to a recipe's screen.
import ./manual { Action, Undos }

pub type Move =
  | take_picture
  | perform(index: Int)  // of the recipe's action
  | undo(action: Action, by: Action)
  | reset

// `done` is the session's actions, less those undone, or none if it's lost. `has_undone` says
// whether it has used an undo since its reset.
pub fn next_move(done: [Action]?, has_undone: Bool, recipe: [Action], undos: Undos) -> Move {
  claim (result is :take_picture) == (done == recipe)
  claim if done is none { result is :reset }
  claim if result is :perform(index) { 0 <= index < recipe.size and done == recipe[..index] }
  claim if result is :undo(action, by) {
    done is some(actions) and actions.last() == action and undos.get(action) == by
  }

  // A recipe's `back` never comes after an undo.
  claim if result is :perform(index) and recipe[index] is :back { not has_undone }

  // A session starts over only for that, or if an action in its way has no undo. It keeps the steps
  // that it shares with the recipe, even those that have none.
  claim if done is some(actions) {
    (result is :reset)
      == (is_stuck(actions, recipe, undos)
        or (has_back_ahead(actions, recipe) and (has_undone or not recipe.starts_with(actions))))
  }

  claim if result is :undo(_, _) { done is some(actions) and not recipe.starts_with(actions) }

  actions = done else return :reset
  shared_steps = actions.common_prefix(recipe).size
  surplus = actions[shared_steps..]
  if recipe[shared_steps..].has(:back) and (has_undone or not surplus.is_empty()) { return :reset }

  latest = surplus.last() else {
    return if actions.size == recipe.size { :take_picture } else { :perform(actions.size) }
  }

  if not surplus.all(action => undos.has(action)) { return :reset }
  :undo(latest, undos.get(latest) else panic("every surplus action has an undo"))
}

// An action that's in the recipe's way has no undo.
spec fn is_stuck(actions: [Action], recipe: [Action], undos: Undos) -> Bool {
  any index, action in actions {
    not undos.has(action) and not recipe.starts_with(actions[..index + 1])
  }
}

// The recipe has a `back` among the steps that the session has yet to do.
spec fn has_back_ahead(actions: [Action], recipe: [Action]) -> Bool {
  any index, action in recipe {
    action is :back and not actions.starts_with(recipe[..index + 1])
  }
}
