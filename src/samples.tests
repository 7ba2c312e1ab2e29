// Small manuals for tests, and the types that tests draw them from.
import ./manual { Action, Manual, Picture, Undos }

// With so few buttons, generated recipes often begin alike.
pub type Button = a | b | c
pub type Clicks = List<Button> where it.size <= 4
pub type Recipes = List<Clicks> where it.size <= 12
pub type FewSessions = Int where 1 <= it <= 4

// Each letter is the label of a button to click, except that < is `back`.
pub fn clicks(letters: Str) -> List<Action> {
  letters.char_list().map(letter => if letter == '<' { Action.back } else { :click("{letter}") })
}

pub fn spelled(buttons: [Button]) -> Text { buttons.map(button => "{button.name}").join("") }

// Each picture is named for its letters, and `back` undoes a click of each undoable letter.
pub fn manual_of(recipes: [Str], undoable: Str = "") -> Manual {
  Manual {
    pictures: recipes.map(letters => Picture { name: letters, recipe: clicks(letters) }),
    undos: Map.of(clicks(undoable), action => (action, Action.back)),
  }
}

// Each picture is named for its position, since two recipes may be the same.
pub fn generated_manual(recipes: [Clicks], undoable: [Button]) -> Manual {
  var book = Manual { undos: Map.of(undoable, button => (Action.click(button.name), Action.back)) }
  for index, buttons in recipes {
    recipe = buttons.map(button => Action.click(button.name))
    book.pictures.push(Picture { name: "{index}", recipe })
  }

  book
}
