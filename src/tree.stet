// The recipes merged into a tree, in which those that begin alike share their first steps.
import ./manual { Action, Picture, Undos }

type StepId = index of Tree.steps

type Step {
  pictures: List<Picture> = [],  // those whose recipes end here
  branches: Map<Action, StepId> = Map(),
}

// The first step is the fresh account, and every other comes later than its parent.
pub type Tree { steps: List<Step> }

pub fn Tree.merge(pictures: [Picture]) -> Tree {
  var tree = Tree { steps: [Step {}] }
  for picture in pictures {
    var step = tree.root()
    for action in picture.recipe { step = tree.branch(step, action) }
    tree.steps[step].pictures.push(picture)
  }

  tree
}

fn Tree.root(self) -> StepId { StepId.at(@steps, 0) }

// Returns the step that an action leads to, which is added if it's new.
fn Tree.branch(edit self, from: StepId, action: Action) -> StepId {
  if @steps[from].branches.get(action) is some(known) { return known }

  @steps.push(Step {})
  added = StepId.at(@steps, @steps.size - 1)
  @steps[from].branches[action] = added
  added
}

// Returns the pictures in the order to take them, with each branch's together. A branch that can't
// be undone comes after those that can, so that a session has less to come back for after a reset.
pub fn Tree.tour(self, undos: Undos) -> List<Picture> {
  var is_undoable_below = SideTable<StepId, Bool>.filled(@steps, true)
  for id: StepId, step in reverse @steps {
    is_undoable_below[id] =
      step.branches.all((action, next) => undos.has(action) and is_undoable_below[next])
  }

  var tour = List<Picture>(), pending: List<StepId> = [@root()]
  while pending.pop() is some(id) {
    tour.extend(@steps[id].pictures)
    branches = @steps[id].branches.entry_list()
      .sorted_by(branch => not (undos.has(branch.key) and is_undoable_below[branch.value]))
    for branch in reverse branches { pending.push(branch.value) }
  }

  tour
}
