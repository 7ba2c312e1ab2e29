import ./samples { Button, Recipes, generated_manual, manual_of }

fn toured(recipes: [Str], undoable: Str) -> Text {
  book = manual_of(recipes, undoable)
  Tree.merge(book.pictures).tour(book.undos).map(picture => picture.name).join(" ")
}

test "recipes that begin alike share their steps" {
  expect Tree.merge(manual_of(["abc", "abd", "ab", "b"]).pictures).steps.size == 6
}

test "a picture comes before those beneath it, and branches keep the manual's order" {
  expect toured(["ba", "a", "bc", "b", "ab"], "abc") == "b ba bc a ab"
}

test "a branch that can't be undone comes last" {
  expect toured(["ax", "ab", "x", "c"], "abc") == "c ab ax x"
  expect toured(["abx", "c"], "abc") == "c abx"
}

test "a tour has each picture once, and never returns to a branch" (
  recipes: Recipes,
  undoable: List<Button>,
) {
  book = generated_manual(recipes, undoable)
  tour = Tree.merge(book.pictures).tour(book.undos)
  expect tour.sorted_by(picture => picture.name) == book.pictures.sorted_by(picture => picture.name)

  for last in 0..tour.size {
    for first in 0..last {
      branch = tour[first].recipe.common_prefix(tour[last].recipe)
      expect tour[first..last].all(between => between.recipe.starts_with(branch))
    }
  }
}
