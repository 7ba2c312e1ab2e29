// Compares every call that a lone session makes with a plain model of how it moves.
import ./browser { Browser }
import ./fake_browser { FakeBrowser, Fault, Way, patience }
import ./samples { Button, Clicks, Recipes, clicks, generated_manual, spelled }
import ./tree { Tree }
import ./worker

with Browser = FakeBrowser.new()

// Actions are letters, and the log is spelled like the fake browser's.
data Walker {
  undos: Map<Text, Way>,
  faults: Map<Text, List<Fault?>>,  // for each try of a step in turn
  undo_faults: Map<Text, Fault>,
  dead_ends: Set<Text>,
  broken: List<Text> = [],
  bad_undos: List<Text> = [],
  at: Text = "",
  done_at: Map<Text, Size> = Map(),  // where in the log each step was last done
  is_lost: Bool = true,
  has_undone: Bool = false,
  log: Text = "",
}

fn Walker.start_over(edit self) {
  @log += "!"
  @at = ""
  @is_lost = false
  @has_undone = false
}

// Gets to a screen that's on the recipe's way.
fn Walker.turn_toward(edit self, recipe: Str) {
  surplus = @at[@at.bytes.common_prefix(recipe.bytes).size..]
  can_undo =
    surplus.char_list().all(letter => @undos.has("{letter}") and not @bad_undos.has("{letter}"))
  if @is_lost or not can_undo { return @start_over() }

  while not recipe.starts_with(@at) {
    letter = Text(@at.last_bytes(1))
    way = @undos[letter]
    has_clicked_since = @log[@done_at[@at]..].contains(Way.click.mark)
    @log += way.mark
    if @undo_faults.has(@at) or @dead_ends.has(@at) {
      is_excused = way is :back and not @undo_faults.has(@at) and has_clicked_since
      if not is_excused { @bad_undos.push(letter) }
      return @start_over()
    }

    _ = @at.pop()
    @has_undone = true
  }
}

fn Walker.next_fault(edit self, step: Str) -> Fault? {
  edit faults = @faults.get(step) else return none
  if faults.is_empty() { none } else { faults.remove(0) }
}

// Returns false if the picture is beneath a broken step.
fn Walker.go_to(edit self, recipe: Str) -> Bool {
  if @broken.any(step => recipe.starts_with(step)) { return false }

  var failed = List<Text>()
  @turn_toward(recipe)
  while @at != recipe {
    step = recipe[..@at.size + 1]
    @log += step.last_bytes(1)
    fault = @next_fault(step) else {
      @at = step
      @done_at[step] = @log.size
      continue
    }

    @is_lost = fault is not :refuse or @has_undone
    failed.push(step)
    if failed.count(other => other == step) == 3 {
      @broken.push(step)
      return false
    }

    if @is_lost { @start_over() }
  }

  true
}

fn walk(tour: [Text], take start: Walker, check_undos: Bool) -> Walker {
  var walker = start, after_undos = List<Text>()
  for recipe in tour {
    if walker.go_to(recipe) and walker.has_undone { after_undos.push(recipe) }
  }

  if check_undos {
    walker.undos = Map()
    if walker.has_undone { walker.is_lost = true }
    for recipe in after_undos { _ = walker.go_to(recipe) }
  }

  walker
}

// The order of the pictures is the program's own, and has its tests in tree.tests.
fn expect_modeled_calls(recipes: Recipes, undos: Map<Text, Way>, check_undos: Bool) {
  var book = generated_manual(recipes, [])
  for letter, way in undos { book.undos[:click(letter)] = way.action() }
  tour = Tree.merge(book.pictures)
    .tour(book.undos)
    .map(picture => spelled(recipes[picture.name.to_int() else panic("it's named by position")]))

  start = Walker {
    undos,
    faults: Browser.faults,
    undo_faults: Browser.undo_faults,
    dead_ends: Browser.dead_ends,
  }

  expected = walk(tour, start, check_undos)
  findings = worker.retake_all(book, 1, patience, check_undos)
  expect Browser.log == expected.log
  expect findings.broken.map(step => step.path) == expected.broken.map(step => clicks(step))
  expect findings.failed_undos.map(undo => undo.action) == clicks(expected.bad_undos.join(""))
}

fn by_back(undoable: [Button]) -> Map<Text, Way> {
  Map.of(undoable, button => (Text(button.name), Way.back))
}

test "if no action fails, a session makes just the calls that the model does" (
  recipes: Recipes,
  undoable: List<Button>,
  check_undos: Bool,
) {
  expect_modeled_calls(recipes, by_back(undoable), check_undos)
}

// Half of the failures are refusals, so that three in a row aren't rare.
type Try = works | refused | fails_by(Fault)
type Tries = List<Try> where it.size <= 6

test "whatever fails, a session makes just the calls that the model does" (
  recipes: Recipes,
  undoable: List<Button>,
  check_undos: Bool,
  tries: [Tries; 12],
) {
  steps = ["a", "b", "c", "aa", "ab", "ac", "ba", "bb", "bc", "ca", "cb", "cc"]
  for index, step in steps {
    Browser.faults[step] = tries[index].map(outcome => match outcome {
      :works => none
      :refused => some(Fault.refuse)
      :fails_by(fault) => some(fault)
    })
  }

  expect_modeled_calls(recipes, by_back(undoable), check_undos)
}

type UndoFaults = List<(Clicks, Fault)> where it.size <= 2

test "however undos are made and fail, a session makes the model's calls, and lists its bad undos" (
  recipes: Recipes,
  ways: [Way; 3],
  dead_ends: [Clicks; 3],
  undo_faults: UndoFaults,
  check_undos: Bool,
) {
  for path in dead_ends { Browser.dead_ends.add(spelled(path)) }
  for (path, fault) in undo_faults { Browser.undo_faults[spelled(path)] = fault }
  undos = Map.of(Button.all, button => (Text(button.name), ways[Int(button)]))
  expect_modeled_calls(recipes, undos, check_undos)
}

test "with every choice of undos, each failure at each depth is handled as the model does" {
  undos = Map.of(Button.all, button => (Text(button.name), each(Way.all)))
  place = each("a", "ab", "ac", "acb", "b")
  if each(true, false) { Browser.dead_ends.add(place) }
  if each(true, false) { Browser.undo_faults[place] = each(Fault.all) }
  recipes: Recipes = [[:a, :b, :c], [:a, :c, :b], [:b, :a], [:c]]
  expect_modeled_calls(recipes, undos, false)
}
