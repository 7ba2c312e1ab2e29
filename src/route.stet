// How a session gets from where it is to a recipe's screen.
import ./manual { Action, Undos }

pub type Move =
  | take_picture
  | perform(index: Int)  // of the recipe's action
  | undo(action: Action, by: Action)
  | reset

// `done` is the session's actions, less those undone, or none if it's lost.
pub fn next_move(done: [Action]?, recipe: [Action], undos: Undos) -> Move {
  claim (result is :take_picture) == (done == recipe)
  claim if done is none { result is :reset }
  claim if result is :perform(index) { 0 <= index < recipe.size and done == recipe[..index] }
  claim if result is :undo(action, by) {
    done is some(actions) and actions.last() == action and undos.get(action) == by
  }

  // A session never starts over while undoing would do.
  claim if done is some(actions) and actions.all(action => undos.has(action)) {
    result is not :reset
  }

  // That holds even if it shares steps with the recipe that have no undo, and it keeps those steps.
  claim if done is some(actions) {
    (result is :reset) == any index, action in actions {
      not undos.has(action) and not recipe.starts_with(actions[..index + 1])
    }
  }

  claim if result is :undo(_, _) { done is some(actions) and not recipe.starts_with(actions) }

  actions = done else return :reset
  surplus = actions[actions.common_prefix(recipe).size..]
  latest = surplus.last() else {
    return if actions.size == recipe.size { :take_picture } else { :perform(actions.size) }
  }

  if not surplus.all(action => undos.has(action)) { return :reset }
  :undo(latest, undos.get(latest) else panic("every surplus action has an undo"))
}
