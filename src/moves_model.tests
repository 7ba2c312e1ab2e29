// Compares every call that a lone session makes with a plain model of how it moves.
import ./browser { Browser }
import ./fake_browser { FakeBrowser, patience }
import ./samples { Button, Recipes, generated_manual }
import ./tree { Tree }
import ./worker

with Browser = FakeBrowser.new()

// Actions are letters, and the log is spelled like the fake browser's.
data Walker {
  undoable: Text,
  at: Text = "",
  is_lost: Bool = true,
  has_undone: Bool = false,
  log: Text = "",
}

fn Walker.start_over(edit self) {
  @log += "!"
  @at = ""
  @is_lost = false
  @has_undone = false
}

// Gets to a screen that's on the recipe's way.
fn Walker.turn_toward(edit self, recipe: Str) {
  surplus = @at[@at.bytes.common_prefix(recipe.bytes).size..]
  if @is_lost or not surplus.bytes.all(letter => @undoable.has(letter)) { return @start_over() }

  while not recipe.starts_with(@at) {
    _ = @at.pop()
    @log += "<"
    @has_undone = true
  }
}

fn Walker.go_to(edit self, recipe: Str) {
  @turn_toward(recipe)
  @log += recipe[@at.size..]
  @at = recipe
}

fn expected_log(tour: [Text], undoable: Str, check_undos: Bool) -> Text {
  var walker = Walker { undoable }, after_undos = List<Text>()
  for recipe in tour {
    walker.go_to(recipe)
    if walker.has_undone { after_undos.push(recipe) }
  }

  if check_undos {
    walker.undoable = ""
    if walker.has_undone { walker.is_lost = true }
    for recipe in after_undos { walker.go_to(recipe) }
  }

  walker.log
}

fn spelled(buttons: [Button]) -> Text { buttons.map(button => "{button.name}").join("") }

// The order of the pictures is the program's own, and has its tests in tree.tests.
fn expect_modeled_calls(recipes: Recipes, undoable: [Button], check_undos: Bool) {
  book = generated_manual(recipes, undoable)
  tour = Tree.merge(book.pictures)
    .tour(book.undos)
    .map(picture => spelled(recipes[picture.name.to_int() else panic("it's named by position")]))

  _ = worker.retake_all(book, 1, patience, check_undos)
  expect Browser.log == expected_log(tour, spelled(undoable), check_undos)
}

test "if no action fails, a session makes just the calls that the model does" (
  recipes: Recipes,
  undoable: List<Button>,
  check_undos: Bool,
) {
  expect_modeled_calls(recipes, undoable, check_undos)
}
