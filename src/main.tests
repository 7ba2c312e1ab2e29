// These tests run the real main on a simulated machine.
import sim
import tasks
import server/scenarios { CommandResult, read_file, run_command, write_file }
import ./app_model { Design, Links, Place, Step }
import ./command/sample_apps { acme, settings_and_team, with_acme, with_mailroom }
import ./samples { Button, FewSessions, Recipes }

pub const command = "manual app shots"

pub fn with_tool(files: [(Str, [u8])] = [], scene: fn()) {
  scenarios.run(main, autostart: false, files: files, scene)
}

pub fn printed(exit_code: u8, lines: [Str]) -> CommandResult {
  CommandResult { exit_code, stdout: lines.map(line => "{line}\n").join("") }
}

pub fn refusal(message: Str) -> CommandResult {
  CommandResult { exit_code: 2, stderr: "retake: {message}\n" }
}

pub fn picture(name: Str) -> Text { read_file("shots/{name}.svg") else "no file" }

// Runs one session on a manual and an app's screens, and also returns how often it signed up.
pub fn run_alone(manual: Str, screens: Str, options: Str = "") -> (CommandResult, Int) {
  write_file("manual.txt", manual)
  write_file(
    "app",
    `{"name": "Acme", "start": "home", "values": {"unread": "3"}, "screens": ` + screens + "}",
  )
  earlier = Browser.reset.calls.size
  result = run_command("manual.txt app shots -j 1 --settle 4ms {options}".trim())
  (result, Browser.reset.calls.size - earlier)
}

const with_routines = `
  routine open: label
    click {label}
    undo click {label} -> back

  routine page: area | page
    do open: Workspace
    do open: {area}
    do open: {page}

  picture plans
    do page: Billing | Plans
  picture plans-saved
    do page: Billing | Plans
    do rename: {name} = a -> b, c
  picture cards-saved
    do page:Billing|Cards
    do rename: Ada
  picture save
    do page: Team | Roles
    do save
  picture roles-typed
    click Workspace
    click Team
    click Roles
    click Save

  # Routines may come after their uses.
  routine rename: name
    fill Name = Dr {name} {A B}
    do save
  routine save
    click Save
  routine unused
    click Nothing
  undo click Team -> back
  `

const written_out = `
  undo click Team -> back
  undo click Workspace -> back
  undo click Billing -> back
  undo click Plans -> back
  undo click Cards -> back
  undo click Roles -> back
  picture plans
    click Workspace
    click Billing
    click Plans
  picture plans-saved
    click Workspace
    click Billing
    click Plans
    fill Name = Dr {name} = a -> b, c {A B}
    click Save
  picture cards-saved
    click Workspace
    click Billing
    click Cards
    fill Name = Dr Ada {A B}
    click Save
  picture save
    click Workspace
    click Team
    click Roles
    click Save
  picture roles-typed
    click Workspace
    click Team
    click Roles
    click Save
  `

const workspace = `
  {
    "name": "Acme", "start": "home",
    "screens": {
      "home": {"title": "Home", "buttons": [{"label": "Workspace", "opens": "ws"}]},
      "ws": {
        "title": "Workspace",
        "buttons": [{"label": "Billing", "opens": "billing"}, {"label": "Team", "opens": "team"}]
      },
      "billing": {
        "title": "Billing",
        "buttons": [{"label": "Plans", "opens": "plans"}, {"label": "Cards", "opens": "cards"}]
      },
      "team": {"title": "Team", "buttons": [{"label": "Roles", "opens": "roles"}]},
      "plans": {
        "title": "Plans", "fields": ["Name"], "text": ["{saved}"],
        "buttons": [{"label": "Save", "sets": {"saved": "Saved."}}]
      },
      "cards": {
        "title": "Cards", "fields": ["Name"], "text": ["{saved}"],
        "buttons": [{"label": "Save", "sets": {"saved": "Saved."}}]
      },
      "roles": {
        "title": "Roles", "fields": ["Name"], "text": ["{saved}"],
        "buttons": [{"label": "Save", "sets": {"saved": "Saved."}}]
      }
    }
  }
  `

test "routines give the pictures that they would if written out, and name the line to fix"
    with scenarios {
  rest = "app shots -j 2 --settle 4ms"
  with_tool(() => {
    write_file("manual.txt", with_routines)
    write_file("flat.txt", written_out)
    write_file("app", workspace)
    expect run_command("manual.txt {rest}") == printed(0, [
      "new        plans",
      "new        plans-saved",
      "new        cards-saved",
      "new        save",
      "new        roles-typed",
      "5 new, 0 unchanged, 0 broken steps",
    ])
    expect run_command("flat.txt {rest}") == printed(0, [
      "unchanged  plans",
      "unchanged  plans-saved",
      "unchanged  cards-saved",
      "unchanged  save",
      "unchanged  roles-typed",
      "0 new, 5 unchanged, 0 broken steps",
    ])

    write_file(
      "app",
      workspace.replace(`"Save"`, `"Apply"`).replace(`"label": "Cards"`, `"label": "Payment"`),
    )
    expect run_command("manual.txt {rest}") == printed(1, [
      "new        plans",
      "kept       plans-saved",
      "kept       cards-saved",
      "kept       save",
      "kept       roles-typed",
      "broken     click Workspace > click Billing > click Cards: 'Billing' has no button 'Cards' (1 picture beneath it)",
      `broken     click Workspace > click Billing > click Plans > fill Name = Dr {name} = a -> b, c {A B} > click Save: 'Plans' has no button 'Save' (1 picture beneath it)`,
      "broken     click Workspace > click Team > click Roles > click Save: 'Roles' has no button 'Save' (2 pictures beneath it)",
      "fix        manual.txt:32 in save (2 pictures)",
      "1 new, 0 unchanged, 4 kept, 3 broken steps",
    ])

    write_file("app", workspace.replace(`"label": "Workspace"`, `"label": "Projects"`))
    expect run_command("manual.txt {rest}") == printed(1, [
      "kept       plans",
      "kept       plans-saved",
      "kept       cards-saved",
      "kept       save",
      "kept       roles-typed",
      "broken     click Workspace: 'Home' has no button 'Workspace' (5 pictures beneath it)",
      "fix        manual.txt:6 in page (4 pictures)",
      "0 new, 0 unchanged, 5 kept, 1 broken step",
    ])
    expect run_command("./manual.txt {rest}").stdout.contains("fix        ./manual.txt:6 in page")
  })
}

test "--check-undos goes by the written-out actions, and fix lines come before spoiled ones"
    with scenarios {
  with_mailroom(() => {
    write_file(
      "docs/manual.txt",
      `
        routine open: label
          click {label}
          undo click {label} -> back
        routine tab: n
          click Tab {n}
        routine write: field | text
          fill {field} = {text}
        routine search: text
          do write: Search | {text}
        picture inbox
          do open: Inbox
        picture status
          do open: Status
        picture tab-2
          click Status
          do tab: 2
        picture found
          click Status
          do search: bills
        `,
    )
    expect run_command("docs/manual.txt app shots -j 1 --settle 4ms --check-undos") == printed(1, [
      "new        inbox",
      "new        status",
      "missing    tab-2",
      "missing    found",
      "broken     click Status > click Tab 2: 'Status' has no button 'Tab 2' (1 picture beneath it)",
      "broken     click Status > fill Search = bills: 'Status' has no field 'Search' (1 picture beneath it)",
      "fix        docs/manual.txt:5 in tab (1 picture)",
      "fix        docs/manual.txt:9 in search (1 picture)",
      "spoiled    status: after undoing click Inbox",
      "2 new, 0 unchanged, 2 missing, 2 broken steps, 1 spoiled",
    ])
  })
}

test "a mistake in a routine is refused before the folder is touched" with scenarios {
  (text, message) = each(
    (
      "picture home\nroutine again\n  click More\n  do again\n",
      "4: this makes a routine use itself",
    ),
    (
      `
        routine dialog: label | close
          click {label}
          undo click {label} -> click {close}
        picture a
          do dialog: Help | Close
        picture b
          do dialog: Help | Cancel
        `,
      "3: this action has a different undo already",
    ),
    (
      "routine r\n" + "  back\n".repeat(1000) + "picture a\n" + "  do r\n".repeat(101),
      "1103: writing out the pictures would take more than 100,000 lines of routines",
    ),
  )
  with_acme(() => {
    write_file("manual", text)

    // Touching this folder would be refused with another message.
    write_file("shots", "a file")
    expect run_command(command) == refusal("manual:{message}")
  })
}

test "a message that lists the kinds of line offers routines and `do` just where they're allowed"
    with scenarios {
  actions = "expected 'click LABEL', 'fill FIELD = TEXT'"
  (text, message) = each(
    (
      "rootine a",
      "1: expected 'picture NAME', 'routine NAME', 'undo ACTION -> ACTION', or an indented action or 'do'",
    ),
    ("  do a", "1: an indented action or 'do' has to follow a 'picture' or 'routine' line"),
    ("picture a\n  doo b", "2: {actions}, 'back' or 'do NAME'"),
    ("routine a\n  doo b", "2: {actions}, 'back' or 'do NAME'"),
    ("undo click A -> do b", "1: {actions} or 'back'"),
    ("routine a\n  undo do b -> back", "2: {actions} or 'back'"),
  )
  with_acme(() => {
    write_file("manual", text)
    expect run_command(command) == refusal("manual:{message}")
  })
}

// Runs a command that takes every picture, and returns how long it took in whole seconds.
fn seconds_with(options: Str) -> Int {
  start = Clock.monotonic()
  expect run_command("{command} {options}").exit_code == 0
  (Clock.monotonic() - start).seconds()
}

test "the work is divided among as many sessions as --sessions says" with scenarios {
  (options, seconds) = each(("-j 1", 16), ("--sessions 2", 8), ("", 4), ("-j 8", 2))
  with_acme(() => {
    // With no undo, each of these takes a fresh account, and so about a second.
    write_file("manual", List.filled_by(16, n => "picture p{n}\n  fill N = {n}\n").join(""))
    write_file("app", acme.replace("300", "800").replace(`"Home",`, `"Home", "fields": ["N"],`))
    expect seconds_with(options) == seconds
  })
}

test "each screen on the way is watched for as long as --settle says" with scenarios {
  (options, seconds) = each(("", 0), ("--settle 1s", 2), ("--settle 20s --timeout 1m", 40))
  with_acme(() => {
    write_file("manual", "picture help\n  click Help")
    expect seconds_with(options) == seconds
  })
}

test "an action that hangs is waited for as long as --timeout says" with scenarios {
  (options, seconds) = each(("", 5), ("--timeout 1s", 1), ("--timeout 1m", 60))
  with_acme(() => {
    write_file("manual", "picture help\n  click Help")
    write_file("app", acme.replace(`"label": "Help"`, `"label": "Help", "hangs": 1`))
    expect seconds_with(options) == seconds
  })
}

test "a manual may have no pictures" with scenarios {
  with_acme(() => {
    write_file("manual", "")
    expect run_command(command) == printed(0, ["0 new, 0 unchanged, 0 broken steps"])
  })
}

test "--settle may be from 1ms to half the timeout" with scenarios {
  (settle, exit_code) = each(("999us", 2), ("1ms", 0), ("2500ms", 0), ("2501ms", 2))
  with_acme(() => {
    expect run_command("{command} --settle {settle}").exit_code == exit_code
  })
}

test "bad input is refused, with where it's wrong" with scenarios {
  with_acme(() => {
    expect run_command("absent app shots") == refusal("absent: no such file or folder")
    for option in ["-j 0", "--settle 0ms", "--settle 3s", "--timeout 0s"] {
      expect run_command("{command} {option}").exit_code == 2
    }

    write_file("taken", "")
    expect run_command("manual app taken").exit_code == 2

    write_file("app", acme.replace(`"opens": "help"`, `"opens": "faq"`))
    expect run_command(command) == refusal("app: there's no screen 'faq'")

    write_file("manual", "picture a\npicture a\n")
    expect run_command(command) == refusal("manual:2: another picture has this name")
  })
}

// Compares the pictures in shots with the model's. Returns the lines that the report should have
// for them and for the broken steps.
fn expect_model_pictures(
  design: Design,
  book: [List<Step>],
  home_hides_mark: Bool = false,
) -> List<Text> {
  var expected = List<Text>(), broken = Set<Text>()
  for index, recipe in book {
    image = picture("{index}")
    match design.follow(recipe) {
      :shows(title, mark) => {
        expect image.contains(">{title}</text>")
        expect image.contains(">Mark: {mark}.</text>") == not (home_hides_mark and title == "home")
        expect image.contains("translate(32 52)")  // It has slid all the way to its place.
        expected.push("new        {index}")
      }
      :breaks(path, trouble) => {
        expect image == "old"
        expected.push("kept       {index}")
        place = path.map(step => step.line()).join(" > ")
        beneath = book.count(other => other.starts_with(path)).with_noun("picture", "pictures")
        broken.add("broken     {place}: {trouble} ({beneath} beneath it)")
      }
    }
  }

  expected + broken.keys().sorted()
}

fn expect_agreement_with_model(
  design: Design,
  book: [List<Step>],
  undos: Map<Step, Step>,
  sessions: FewSessions,
) {
  with_tool(() => {
    write_file("app", design.app_file())
    write_file("manual", app_model.manual_file(book, undos))
    for index in 0..book.size { write_file("shots/{index}.svg", "old") }
    result = run_command("{command} -j {sessions}")
    expected = expect_model_pictures(design, book)

    // Which bad undos are met depends on how the work was divided.
    lines = result.stdout.lines().filter(line => not line.starts_with("bad undo"))
    expect lines[..lines.size - 1].join("\n") == expected.join("\n")
    expect result.exit_code == if expected.any(line => line.starts_with("broken")) { 1 } else { 0 }
  })
}

// Here an undo may leave a mark that its own screen doesn't show.
fn expect_checked_agreement_with_model(
  design: Design,
  book: [List<Step>],
  undos: Map<Step, Step>,
  sessions: FewSessions,
) {
  with_tool(() => {
    write_file("app", design.app_file(home_hides_mark: true))
    write_file("manual", app_model.manual_file(book, undos))
    for index in 0..book.size { write_file("shots/{index}.svg", "old") }
    result = run_command("{command} -j {sessions} --check-undos")
    expected = expect_model_pictures(design, book, home_hides_mark: true)

    lines = result.stdout.lines().filter(line => not line.starts_with("bad undo"))
    expect lines[..expected.size].join("\n") == expected.join("\n")
    spoiled = lines[expected.size..lines.size - 1].map(line => Text(line.cut(':').0))
    expect spoiled.all(line => line.starts_with("spoiled"))
    is_broken = expected.any(line => line.starts_with("broken"))
    expect result.exit_code == if is_broken or not spoiled.is_empty() { 1 } else { 0 }

    // A lone session always goes the same way, so an ordinary run saves the first images.
    if sessions == 1 {
      _ = run_command("manual app trusted -j 1")
      expect spoiled
        == List
          .filled_by(book.size, index => index)
          .filter(
            index => read_file("trusted/{index}.svg") is some(first) and first != picture("{index}")
          )
          .map(index => "spoiled    {index}")
    }
  })
}

test "the pictures and the report agree with following each recipe from a fresh account" (
  design: Design,
  clicks: Recipes,
  undoable: List<Button>,
  sessions: FewSessions,
) with scenarios {
  book = clicks.map(buttons => buttons.map(button => Step.click(button)))
  undos = Map.of(undoable, button => (Step.click(button), Step.back))
  expect_agreement_with_model(design, book, undos, sessions)
}

// An undo that brings back the earlier screen may still leave a different history.
test "whatever undoes what, no picture or broken step depends on the recipes before it" (
  links: Links,
  undone_by: [Step; 4],
  sessions: FewSessions,
) with scenarios {
  var undos = Map<Step, Step>()
  for index, step in app_model.every_step { undos[step] = undone_by[index] }
  expect_agreement_with_model(links.design(), app_model.every_recipe(3), undos, sessions)
}

test "with --check-undos, the pictures and the report agree with the model despite faults" (
  design: Design,
  clicks: Recipes,
  undoable: List<Button>,
  sessions: FewSessions,
) with scenarios {
  book = clicks.map(buttons => buttons.map(button => Step.click(button)))
  undos = Map.of(undoable, button => (Step.click(button), Step.back))
  expect_checked_agreement_with_model(design, book, undos, sessions)
}

test "with --check-undos, no picture shows what an undo left behind, whatever undoes what" (
  links: Links,
  marking: List<Button>,
  undone_by: [Step; 4],
  sessions: FewSessions,
) with scenarios {
  var undos = Map<Step, Step>()
  for index, step in app_model.every_step { undos[step] = undone_by[index] }
  design = links.marking_design(marking)
  expect_checked_agreement_with_model(design, app_model.every_recipe(2), undos, sessions)
}

// Few generated apps spoil a picture, so here is one that spoils several.
test "with --check-undos, an app whose first button leaves a mark agrees with the model"
    with scenarios {
  links = Links { opens: [[Place.inbox, Place.shop, Place.inbox], [none; 3], [none; 3]] }
  undos = Map.of(Button.all, button => (Step.click(button), Step.back))
  book = app_model.every_recipe(1)
  expect_checked_agreement_with_model(links.marking_design([:a]), book, undos, 1)
}

test "a lone CR ends a line, even a comment's" with scenarios {
  with_tool(() => {
    manual = "# The Acme manual\rpicture home\r\rpicture team\r  click Team\r"
    expect run_alone(manual, settings_and_team).0
      == printed(0, ["new        home", "new        team", "2 new, 0 unchanged, 0 broken steps"])
    expect run_alone(manual.replace("\r", "\n"), settings_and_team).0
      == printed(0, ["unchanged  home", "unchanged  team", "0 new, 2 unchanged, 0 broken steps"])
  })
}

test "line numbers count CR, LF and CR LF as one line end each" with scenarios {
  with_tool(() => {
    manual = "# Steps\r\n\rroutine people\n  # It was Team\r  click People\r\npicture people\r  do people\n"
    expect run_alone(manual, settings_and_team).0 == printed(1, [
      "missing    people",
      "broken     click People: 'Home' has no button 'People' (1 picture beneath it)",
      "fix        manual.txt:5 in people (1 picture)",
      "0 new, 0 unchanged, 1 missing, 1 broken step",
    ])

    repeated = "# Steps\rpicture team\r\n  click Team\r\rpicture team\r"
    expect run_alone(repeated, settings_and_team).0
      == refusal("manual.txt:5: another picture has this name")
  })
}
