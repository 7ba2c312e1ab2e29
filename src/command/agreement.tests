// Compares the whole command with the app's model, on generated apps and manuals.
import server/scenarios { read_file, run_command, write_file }
import ../app_model { Design, Links, Place, Step }
import ../main { command, picture, with_tool }
import ../samples { Button, FewSessions, Recipes }

data Book { recipes: List<List<Step>>, undos: Map<Step, Step> }

fn undone_by_back(undoable: [Button]) -> Map<Step, Step> {
  Map.of(undoable, button => (Step.click(button), Step.back))
}

fn book_of_clicks(clicks: Recipes, undoable: [Button]) -> Book {
  recipes = clicks.map(buttons => buttons.map(button => Step.click(button)))
  Book { recipes, undos: undone_by_back(undoable) }
}

// `undone_by` has an undo for each of the model's steps.
fn book_of_every_recipe(max_steps: Size, undone_by: [Step; 4]) -> Book {
  var undos = Map<Step, Step>()
  for index, step in app_model.every_step { undos[step] = undone_by[index] }
  Book { recipes: app_model.every_recipe(max_steps), undos }
}

// Compares the pictures in shots with the model's. Returns the lines that the report should have
// for them and for the broken steps.
fn expect_model_pictures(
  design: Design,
  recipes: [List<Step>],
  home_hides_mark: Bool,
) -> List<Text> {
  var expected = List<Text>(), broken = Set<Text>()
  for index, recipe in recipes {
    image = picture("{index}")
    match design.follow(recipe) {
      :shows(title, mark) => {
        expect image.contains(">{title}</text>")
        expect image.contains(">Mark: {mark}.</text>") == not (home_hides_mark and title == "home")
        expect image.contains("translate(32 52)")  // It has slid all the way to its place.
        expected.push("new        {index}")
      }
      :breaks(path, trouble) => {
        expect image == "old"
        expected.push("kept       {index}")
        place = path.map(step => step.line()).join(" > ")
        beneath = recipes.count(other => other.starts_with(path)).with_noun("picture", "pictures")
        broken.add("broken     {place}: {trouble} ({beneath} beneath it)")
      }
    }
  }

  expected + broken.keys().sorted()
}

// A lone session always goes the same way, so an ordinary run saves the first images of a check.
// Returns the start of a `spoiled` line for each one that differs from the picture in shots.
fn spoiled_for_lone_session(picture_count: Size) -> List<Text> {
  _ = run_command("manual app trusted -j 1")
  List
    .filled_by(picture_count, index => index)
    .filter(
      index => read_file("trusted/{index}.svg") is some(first) and first != picture("{index}")
    )
    .map(index => "spoiled    {index}")
}

// Where undos are checked, the home screen hides the mark, so that one can leave it behind unseen.
fn expect_agreement(design: Design, book: Book, sessions: FewSessions, check_undos: Bool = false) {
  options = if check_undos { "-j {sessions} --check-undos" } else { "-j {sessions}" }
  with_tool(() => {
    write_file("app", design.app_file(home_hides_mark: check_undos))
    write_file("manual", app_model.manual_file(book.recipes, book.undos))
    for index in 0..book.recipes.size { write_file("shots/{index}.svg", "old") }
    result = run_command("{command} {options}")
    expected = expect_model_pictures(design, book.recipes, home_hides_mark: check_undos)

    // Which bad undos are met depends on how the work was divided.
    lines = result.stdout.lines().filter(line => not line.starts_with("bad undo"))
    expect lines[..expected.size].join("\n") == expected.join("\n")

    spoiled = lines[expected.size..lines.size - 1].map(line => Text(line.cut(':').0))
    expect check_undos or spoiled.is_empty()
    expect spoiled.all(line => line.starts_with("spoiled"))
    if check_undos and sessions == 1 {
      expect spoiled == spoiled_for_lone_session(book.recipes.size)
    }

    is_broken = expected.any(line => line.starts_with("broken"))
    expect result.exit_code == if is_broken or not spoiled.is_empty() { 1 } else { 0 }
  })
}

test "the pictures and the report agree with following each recipe from a fresh account" (
  design: Design,
  clicks: Recipes,
  undoable: List<Button>,
  sessions: FewSessions,
) with scenarios {
  expect_agreement(design, book_of_clicks(clicks, undoable), sessions)
}

// An undo that brings back the earlier screen may still leave a different history.
test "whatever undoes what, no picture or broken step depends on the recipes before it" (
  links: Links,
  undone_by: [Step; 4],
  sessions: FewSessions,
) with scenarios {
  expect_agreement(links.design(), book_of_every_recipe(3, undone_by), sessions)
}

test "with --check-undos, the pictures and the report agree with the model despite faults" (
  design: Design,
  clicks: Recipes,
  undoable: List<Button>,
  sessions: FewSessions,
) with scenarios {
  expect_agreement(design, book_of_clicks(clicks, undoable), sessions, check_undos: true)
}

test "with --check-undos, no picture shows what an undo left behind, whatever undoes what" (
  links: Links,
  marking: List<Button>,
  undone_by: [Step; 4],
  sessions: FewSessions,
) with scenarios {
  book = book_of_every_recipe(2, undone_by)
  expect_agreement(links.marking_design(marking), book, sessions, check_undos: true)
}

// Few generated apps spoil a picture, so here is one that spoils several.
test "with --check-undos, an app whose first button leaves a mark agrees with the model"
    with scenarios {
  links = Links { opens: [[Place.inbox, Place.shop, Place.inbox], [none; 3], [none; 3]] }
  book = Book { recipes: app_model.every_recipe(1), undos: undone_by_back(Button.all) }
  expect_agreement(links.marking_design([:a]), book, 1, check_undos: true)
}
