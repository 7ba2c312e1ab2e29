// Compares generated manuals with a plain model of writing them out. The model never reads the
// manual's text, and works out each parameter by going back along the `do` lines that led to it.
import ./findings { BrokenStep }
import ./fixes
import ./manual { Action, Undos }

// Every routine has the parameters x and y. In a picture, those two parts are plain text.
table Part | text: Str {
  a        | "A"
  b        | `{B}`
  x        | `{x}`
  y        | `{y}`
}

type Phrase = List<Part> where 1 <= it.size <= 2
type Move = click(Phrase) | fill(Phrase, Phrase) | back

// An odd value ends in text that would mean something elsewhere on a line.
data Given { phrase: Phrase, is_odd: Bool }
type Line = move(Move) | undo(Move, Move) | call(routine: u8, x: Given, y: Given)
type Lines = List<Line> where it.size <= 4

// Routine N can only use earlier ones, but the manual has it first.
data Book { routines: [Lines; 4], pictures: [Lines; 3] }

const odd_ending = " = 1 -> 2"

fn typed(phrase: [Part]) -> Text { phrase.map(part => part.text).join("") }

fn Given.ending(self) -> Str {
  if @is_odd { odd_ending } else { "" }
}

fn Move.typed(self) -> Text {
  match self {
    :click(label) => "click {typed(label)}"
    :fill(field, text) => "fill {typed(field)} = {typed(text)}"
    :back => "back"
  }
}

// Blocks 0 to 3 are the routines, and the rest are the pictures. Each takes five lines.
const routine_count = 4
const block_count = 7

fn line_number(block: Int, index: Int) -> Int { (block_count - 1 - block) * 5 + 2 + index }

fn callee(block: Int, routine: u8) -> Int { Int(routine) % min(block, routine_count) }

// Leaves out a picture's undos, and the `do` lines of the routine that has none to use.
fn Book.lines(self, block: Int) -> List<Line> {
  if block >= routine_count {
    return @pictures[block - routine_count].filter(line => line is not :undo(_, _))
  }

  @routines[block].filter(line => block > 0 or line is not :call(_, _, _))
}

fn Book.text(self) -> Text {
  var text = ""
  for block in reverse 0..block_count {
    text += if block < routine_count { "routine r{block}: x | y\n" } else { "picture p{block}\n" }
    for line in @lines(block) {
      text += match line {
        :move(move) => "  {move.typed()}\n"
        :undo(move, by) => "  undo {move.typed()} -> {by.typed()}\n"
        :call(routine, x, y) => "  do r{callee(block, routine)}: {typed(x.phrase)}{x.ending()} | {typed(y.phrase)}{y.ending()}\n"
      }
    }

    text += "\n".repeat(4 - @lines(block).size)
  }

  text
}

// A `do` line on the way from a picture to a routine's line. `place` is none in the picture.
data Caller { place: Place?, x: Given, y: Given }
data Place { line_number: Int, routine: Int }

fn value_of(phrase: [Part], callers: [Caller]) -> Text {
  caller = callers.last() else return typed(phrase)
  phrase
    .map(part => {
      if part is :a | :b { return Text(part.text) }
      given = if part is :x { caller.x } else { caller.y }
      value_of(given.phrase, callers[..callers.size - 1]) + given.ending()
    })
    .join("")
}

fn Move.action(self, callers: [Caller]) -> Action {
  match self {
    :click(label) => :click(value_of(label, callers))
    :fill(field, text) => :fill(value_of(field, callers), value_of(text, callers))
    :back => :back
  }
}

fn where_typed(phrase: [Part], place: Place?, callers: [Caller]) -> Place? {
  caller = try callers.last()
  [:x | :y] = phrase else return place
  given = if phrase[0] is :x { caller.x } else { caller.y }
  if given.is_odd { return caller.place }
  where_typed(given.phrase, caller.place, callers[..callers.size - 1])
}

data Model { steps: List<(Action, Place?)> = [], undos: List<(Action, Action)> = [] }

fn Model.write_out(edit self, book: Book, block: Int, callers: [Caller]) {
  for index, line in book.lines(block) {
    var place: Place? = none
    if block < routine_count {
      place = Place { line_number: line_number(block, index), routine: block }
    }

    match line {
      :move(move) => @steps.push(
        (
          move.action(callers),
          match move {
            :click(phrase) | :fill(phrase, _) => where_typed(phrase, place, callers)
            :back => place
          },
        )
      )
      :undo(move, by) => @undos.push((move.action(callers), by.action(callers)))
      :call(routine, x, y) =>
        @write_out(book, callee(block, routine), callers + [Caller { place, x, y }])
    }
  }
}

// One model for each picture, in the manual's order.
fn Book.models(self) -> List<Model> {
  [6, 5, 4].map(block => {
    var model = Model {}
    model.write_out(self, block, [])
    model
  })
}

fn Model.recipe(self) -> List<Action> { @steps.map(step => step.0) }

test "a manual has the recipes and undos that it would if written out" (book: Book) {
  models = book.models()
  undos = models.flat_map(model => model.undos)
  if undos.any(((action, by)) => undos.any(other => other.0 == action and other.1 != by)) {
    expect manual.parse(book.text()) fails manual.Mistake { problem: :different_undo, .. }
    return
  }

  read = manual.parse(book.text())
  expect read.pictures.map(picture => picture.recipe) == models.map(model => model.recipe())
  expect read.undos == Undos.of_pairs(undos)
}

// Each break picks a picture and one of its steps, so one broken step is often above another.
test "the lines to fix are those where the failed actions were typed" (
  book: Book,
  breaks: List<(u8, u8)>,
) {
  var sound = book
  for edit lines in sound.routines { lines = lines.filter(line => line is not :undo(_, _)) }
  models = sound.models()
  paths = breaks.map(((picture, step)) => {
    recipe = models[Int(picture) % models.size].recipe()
    copy recipe[..Int(step) % (recipe.size + 1)]
  })

  var expected = List<(Int, Text, Int)>()
  for routine in reverse 0..routine_count {
    for index in 0..4 {
      place = Place { line_number: line_number(routine, index), routine }
      count = models.count(model => paths.any(path => {
        not path.is_empty()
          and model.recipe().starts_with(path)
          and model.steps[path.size - 1].1 == place
      }))

      if count > 0 { expected.push((place.line_number, "r{routine}", count)) }
    }
  }

  broken = paths.map(path => BrokenStep { path, trouble: :gone })
  expect fixes.list(manual.parse(sound.text()).pictures, broken)
      .map(fix => (fix.line.number, fix.line.routine, fix.picture_count))
    == expected
}
