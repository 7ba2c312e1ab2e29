// Compares every call that a lone session makes with a plain model of how it moves.
import ./browser { Browser }
import ./fake_browser { FakeBrowser, Fault, patience }
import ./samples { Button, Recipes, clicks, generated_manual }
import ./tree { Tree }
import ./worker

with Browser = FakeBrowser.new()

// Actions are letters, and the log is spelled like the fake browser's.
data Walker {
  undoable: Text,
  faults: Map<Text, List<Fault?>>,  // for each try of a step in turn
  broken: List<Text> = [],
  at: Text = "",
  is_lost: Bool = true,
  has_undone: Bool = false,
  log: Text = "",
}

fn Walker.start_over(edit self) {
  @log += "!"
  @at = ""
  @is_lost = false
  @has_undone = false
}

// Gets to a screen that's on the recipe's way.
fn Walker.turn_toward(edit self, recipe: Str) {
  surplus = @at[@at.bytes.common_prefix(recipe.bytes).size..]
  if @is_lost or not surplus.bytes.all(letter => @undoable.has(letter)) { return @start_over() }

  while not recipe.starts_with(@at) {
    _ = @at.pop()
    @log += "<"
    @has_undone = true
  }
}

fn Walker.next_fault(edit self, step: Str) -> Fault? {
  edit faults = @faults.get(step) else return none
  if faults.is_empty() { none } else { faults.remove(0) }
}

// Returns false if the picture is beneath a broken step.
fn Walker.go_to(edit self, recipe: Str) -> Bool {
  if @broken.any(step => recipe.starts_with(step)) { return false }

  var failed = List<Text>()
  @turn_toward(recipe)
  while @at != recipe {
    step = recipe[..@at.size + 1]
    @log += step.last_bytes(1)
    fault = @next_fault(step) else {
      @at = step
      continue
    }

    @is_lost = fault is not :refuse or @has_undone
    failed.push(step)
    if failed.count(other => other == step) == 3 {
      @broken.push(step)
      return false
    }

    if @is_lost { @start_over() }
  }

  true
}

fn walk(tour: [Text], take start: Walker, check_undos: Bool) -> Walker {
  var walker = start, after_undos = List<Text>()
  for recipe in tour {
    if walker.go_to(recipe) and walker.has_undone { after_undos.push(recipe) }
  }

  if check_undos {
    walker.undoable = ""
    if walker.has_undone { walker.is_lost = true }
    for recipe in after_undos { _ = walker.go_to(recipe) }
  }

  walker
}

fn spelled(buttons: [Button]) -> Text { buttons.map(button => "{button.name}").join("") }

// The order of the pictures is the program's own, and has its tests in tree.tests.
fn expect_modeled_calls(recipes: Recipes, undoable: [Button], check_undos: Bool) {
  book = generated_manual(recipes, undoable)
  tour = Tree.merge(book.pictures)
    .tour(book.undos)
    .map(picture => spelled(recipes[picture.name.to_int() else panic("it's named by position")]))

  expected = walk(tour, Walker { undoable: spelled(undoable), faults: Browser.faults }, check_undos)
  findings = worker.retake_all(book, 1, patience, check_undos)
  expect Browser.log == expected.log
  expect findings.broken.map(step => step.path) == expected.broken.map(step => clicks(step))
}

test "if no action fails, a session makes just the calls that the model does" (
  recipes: Recipes,
  undoable: List<Button>,
  check_undos: Bool,
) {
  expect_modeled_calls(recipes, undoable, check_undos)
}

// Half of the failures are refusals, so that three in a row aren't rare.
type Try = works | refused | fails_by(Fault)
type Tries = List<Try> where it.size <= 6

test "whatever fails, a session makes just the calls that the model does" (
  recipes: Recipes,
  undoable: List<Button>,
  check_undos: Bool,
  tries: [Tries; 12],
) {
  steps = ["a", "b", "c", "aa", "ab", "ac", "ba", "bb", "bc", "ca", "cb", "cc"]
  for index, step in steps {
    Browser.faults[step] = tries[index].map(outcome => match outcome {
      :works => none
      :refused => some(Fault.refuse)
      :fails_by(fault) => some(fault)
    })
  }

  expect_modeled_calls(recipes, undoable, check_undos)
}
