// These tests run the real main on a simulated machine.
import sim
import tasks
import server/scenarios { CommandResult, read_file, run_command, write_file }
import ./app_model { Design, Links, Place, Step }
import ./samples { Button, FewSessions, Recipes }

pub const command = "manual app shots"

pub fn with_tool(files: [(Str, [u8])] = [], scene: fn()) {
  scenarios.run(main, autostart: false, files: files, scene)
}

pub fn printed(exit_code: u8, lines: [Str]) -> CommandResult {
  CommandResult { exit_code, stdout: lines.map(line => "{line}\n").join("") }
}

pub fn refusal(message: Str) -> CommandResult {
  CommandResult { exit_code: 2, stderr: "retake: {message}\n" }
}

pub fn picture(name: Str) -> Text { read_file("shots/{name}.svg") else "no file" }

// Runs one session on a manual and an app's screens, and also returns how often it signed up.
pub fn run_alone(manual: Str, screens: Str, options: Str = "") -> (CommandResult, Int) {
  write_file("manual.txt", manual)
  write_file(
    "app",
    `{"name": "Acme", "start": "home", "values": {"unread": "3"}, "screens": ` + screens + "}",
  )
  earlier = Browser.reset.calls.size
  result = run_command("manual.txt app shots -j 1 --settle 4ms {options}".trim())
  (result, Browser.reset.calls.size - earlier)
}

// Compares the pictures in shots with the model's. Returns the lines that the report should have
// for them and for the broken steps.
fn expect_model_pictures(
  design: Design,
  book: [List<Step>],
  home_hides_mark: Bool = false,
) -> List<Text> {
  var expected = List<Text>(), broken = Set<Text>()
  for index, recipe in book {
    image = picture("{index}")
    match design.follow(recipe) {
      :shows(title, mark) => {
        expect image.contains(">{title}</text>")
        expect image.contains(">Mark: {mark}.</text>") == not (home_hides_mark and title == "home")
        expect image.contains("translate(32 52)")  // It has slid all the way to its place.
        expected.push("new        {index}")
      }
      :breaks(path, trouble) => {
        expect image == "old"
        expected.push("kept       {index}")
        place = path.map(step => step.line()).join(" > ")
        beneath = book.count(other => other.starts_with(path)).with_noun("picture", "pictures")
        broken.add("broken     {place}: {trouble} ({beneath} beneath it)")
      }
    }
  }

  expected + broken.keys().sorted()
}

fn expect_agreement_with_model(
  design: Design,
  book: [List<Step>],
  undos: Map<Step, Step>,
  sessions: FewSessions,
) {
  with_tool(() => {
    write_file("app", design.app_file())
    write_file("manual", app_model.manual_file(book, undos))
    for index in 0..book.size { write_file("shots/{index}.svg", "old") }
    result = run_command("{command} -j {sessions}")
    expected = expect_model_pictures(design, book)

    // Which bad undos are met depends on how the work was divided.
    lines = result.stdout.lines().filter(line => not line.starts_with("bad undo"))
    expect lines[..lines.size - 1].join("\n") == expected.join("\n")
    expect result.exit_code == if expected.any(line => line.starts_with("broken")) { 1 } else { 0 }
  })
}

// Here an undo may leave a mark that its own screen doesn't show.
fn expect_checked_agreement_with_model(
  design: Design,
  book: [List<Step>],
  undos: Map<Step, Step>,
  sessions: FewSessions,
) {
  with_tool(() => {
    write_file("app", design.app_file(home_hides_mark: true))
    write_file("manual", app_model.manual_file(book, undos))
    for index in 0..book.size { write_file("shots/{index}.svg", "old") }
    result = run_command("{command} -j {sessions} --check-undos")
    expected = expect_model_pictures(design, book, home_hides_mark: true)

    lines = result.stdout.lines().filter(line => not line.starts_with("bad undo"))
    expect lines[..expected.size].join("\n") == expected.join("\n")
    spoiled = lines[expected.size..lines.size - 1].map(line => Text(line.cut(':').0))
    expect spoiled.all(line => line.starts_with("spoiled"))
    is_broken = expected.any(line => line.starts_with("broken"))
    expect result.exit_code == if is_broken or not spoiled.is_empty() { 1 } else { 0 }

    // A lone session always goes the same way, so an ordinary run saves the first images.
    if sessions == 1 {
      _ = run_command("manual app trusted -j 1")
      expect spoiled
        == List
          .filled_by(book.size, index => index)
          .filter(
            index => read_file("trusted/{index}.svg") is some(first) and first != picture("{index}")
          )
          .map(index => "spoiled    {index}")
    }
  })
}

test "the pictures and the report agree with following each recipe from a fresh account" (
  design: Design,
  clicks: Recipes,
  undoable: List<Button>,
  sessions: FewSessions,
) with scenarios {
  book = clicks.map(buttons => buttons.map(button => Step.click(button)))
  undos = Map.of(undoable, button => (Step.click(button), Step.back))
  expect_agreement_with_model(design, book, undos, sessions)
}

// An undo that brings back the earlier screen may still leave a different history.
test "whatever undoes what, no picture or broken step depends on the recipes before it" (
  links: Links,
  undone_by: [Step; 4],
  sessions: FewSessions,
) with scenarios {
  var undos = Map<Step, Step>()
  for index, step in app_model.every_step { undos[step] = undone_by[index] }
  expect_agreement_with_model(links.design(), app_model.every_recipe(3), undos, sessions)
}

test "with --check-undos, the pictures and the report agree with the model despite faults" (
  design: Design,
  clicks: Recipes,
  undoable: List<Button>,
  sessions: FewSessions,
) with scenarios {
  book = clicks.map(buttons => buttons.map(button => Step.click(button)))
  undos = Map.of(undoable, button => (Step.click(button), Step.back))
  expect_checked_agreement_with_model(design, book, undos, sessions)
}

test "with --check-undos, no picture shows what an undo left behind, whatever undoes what" (
  links: Links,
  marking: List<Button>,
  undone_by: [Step; 4],
  sessions: FewSessions,
) with scenarios {
  var undos = Map<Step, Step>()
  for index, step in app_model.every_step { undos[step] = undone_by[index] }
  design = links.marking_design(marking)
  expect_checked_agreement_with_model(design, app_model.every_recipe(2), undos, sessions)
}

// Few generated apps spoil a picture, so here is one that spoils several.
test "with --check-undos, an app whose first button leaves a mark agrees with the model"
    with scenarios {
  links = Links { opens: [[Place.inbox, Place.shop, Place.inbox], [none; 3], [none; 3]] }
  undos = Map.of(Button.all, button => (Step.click(button), Step.back))
  book = app_model.every_recipe(1)
  expect_checked_agreement_with_model(links.marking_design([:a]), book, undos, 1)
}
