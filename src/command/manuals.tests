// Reading a manual: its routines, the lines to fix, its line ends and its mistakes.
import server/scenarios { run_command, write_file }
import ../main { command, printed, refusal, run_alone, with_tool }
import ./sample_apps { help_app, settings_and_team, with_acme, with_mailroom }

const with_routines = `
  routine open: label
    click {label}
    undo click {label} -> back

  routine page: area | page
    do open: Workspace
    do open: {area}
    do open: {page}

  picture plans
    do page: Billing | Plans
  picture plans-saved
    do page: Billing | Plans
    do rename: {name} = a -> b, c
  picture cards-saved
    do page:Billing|Cards
    do rename: Ada
  picture save
    do page: Team | Roles
    do save
  picture roles-typed
    click Workspace
    click Team
    click Roles
    click Save

  # Routines may come after their uses.
  routine rename: name
    fill Name = Dr {name} {A B}
    do save
  routine save
    click Save
  routine unused
    click Nothing
  undo click Team -> back
  `

const written_out = `
  undo click Team -> back
  undo click Workspace -> back
  undo click Billing -> back
  undo click Plans -> back
  undo click Cards -> back
  undo click Roles -> back
  picture plans
    click Workspace
    click Billing
    click Plans
  picture plans-saved
    click Workspace
    click Billing
    click Plans
    fill Name = Dr {name} = a -> b, c {A B}
    click Save
  picture cards-saved
    click Workspace
    click Billing
    click Cards
    fill Name = Dr Ada {A B}
    click Save
  picture save
    click Workspace
    click Team
    click Roles
    click Save
  picture roles-typed
    click Workspace
    click Team
    click Roles
    click Save
  `

const workspace = `
  {
    "name": "Acme", "start": "home",
    "screens": {
      "home": {"title": "Home", "buttons": [{"label": "Workspace", "opens": "ws"}]},
      "ws": {
        "title": "Workspace",
        "buttons": [{"label": "Billing", "opens": "billing"}, {"label": "Team", "opens": "team"}]
      },
      "billing": {
        "title": "Billing",
        "buttons": [{"label": "Plans", "opens": "plans"}, {"label": "Cards", "opens": "cards"}]
      },
      "team": {"title": "Team", "buttons": [{"label": "Roles", "opens": "roles"}]},
      "plans": {
        "title": "Plans", "fields": ["Name"], "text": ["{saved}"],
        "buttons": [{"label": "Save", "sets": {"saved": "Saved."}}]
      },
      "cards": {
        "title": "Cards", "fields": ["Name"], "text": ["{saved}"],
        "buttons": [{"label": "Save", "sets": {"saved": "Saved."}}]
      },
      "roles": {
        "title": "Roles", "fields": ["Name"], "text": ["{saved}"],
        "buttons": [{"label": "Save", "sets": {"saved": "Saved."}}]
      }
    }
  }
  `

test "routines give the pictures that they would if written out, and name the line to fix"
    with scenarios {
  rest = "app shots -j 2 --settle 4ms"
  with_tool(() => {
    write_file("manual.txt", with_routines)
    write_file("flat.txt", written_out)
    write_file("app", workspace)
    expect run_command("manual.txt {rest}") == printed(0, [
      "new        plans",
      "new        plans-saved",
      "new        cards-saved",
      "new        save",
      "new        roles-typed",
      "5 new, 0 unchanged, 0 broken steps",
    ])
    expect run_command("flat.txt {rest}") == printed(0, [
      "unchanged  plans",
      "unchanged  plans-saved",
      "unchanged  cards-saved",
      "unchanged  save",
      "unchanged  roles-typed",
      "0 new, 5 unchanged, 0 broken steps",
    ])

    write_file(
      "app",
      workspace.replace(`"Save"`, `"Apply"`).replace(`"label": "Cards"`, `"label": "Payment"`),
    )
    expect run_command("manual.txt {rest}") == printed(1, [
      "new        plans",
      "kept       plans-saved",
      "kept       cards-saved",
      "kept       save",
      "kept       roles-typed",
      "broken     click Workspace > click Billing > click Cards: 'Billing' has no button 'Cards' (1 picture beneath it)",
      `broken     click Workspace > click Billing > click Plans > fill Name = Dr {name} = a -> b, c {A B} > click Save: 'Plans' has no button 'Save' (1 picture beneath it)`,
      "broken     click Workspace > click Team > click Roles > click Save: 'Roles' has no button 'Save' (2 pictures beneath it)",
      "fix        manual.txt:32 in save (2 pictures)",
      "1 new, 0 unchanged, 4 kept, 3 broken steps",
    ])

    write_file("app", workspace.replace(`"label": "Workspace"`, `"label": "Projects"`))
    expect run_command("manual.txt {rest}") == printed(1, [
      "kept       plans",
      "kept       plans-saved",
      "kept       cards-saved",
      "kept       save",
      "kept       roles-typed",
      "broken     click Workspace: 'Home' has no button 'Workspace' (5 pictures beneath it)",
      "fix        manual.txt:6 in page (4 pictures)",
      "0 new, 0 unchanged, 5 kept, 1 broken step",
    ])
    expect run_command("./manual.txt {rest}").stdout.contains("fix        ./manual.txt:6 in page")
  })
}

test "a picture's own actions keep their places before, between and after its `do` lines"
    with scenarios {
  manual = "\u{feff}"
    + `
      picture own
      >click Settings
      >do name: Ada
      >fill Town = Rome
      >do nothing
      >back
      >do settings
      >click Delete
      picture shared
        do settings
        fill Town = Oslo
        do nothing
        fill Town =
        do erase
        back
      routine nothing
      routine name: who
      >fill Name = {who}
      routine settings
        click Settings
      routine erase
        do nothing
        click Erase
      `.replace(">", "\t")
  screens = `
    {
      "home": {"title": "Home", "buttons": [{"label": "Settings", "opens": "settings"}]},
      "settings": {"title": "Settings", "fields": ["Name", "Town"]}
    }
    `
  with_tool(() => {
    expect run_alone(manual, screens).0 == printed(1, [
      "missing    own",
      "missing    shared",
      "broken     click Settings > fill Name = Ada > fill Town = Rome > back > click Settings > click Delete: 'Settings' has no button 'Delete' (1 picture beneath it)",
      "broken     click Settings > fill Town = Oslo > fill Town = > click Erase: 'Settings' has no button 'Erase' (1 picture beneath it)",
      "fix        manual.txt:23 in erase (1 picture)",
      "0 new, 0 unchanged, 2 missing, 2 broken steps",
    ])
  })
}

test "--check-undos goes by the written-out actions, and fix lines come before spoiled ones"
    with scenarios {
  with_mailroom(() => {
    write_file(
      "docs/manual.txt",
      `
        routine open: label
          click {label}
          undo click {label} -> back
        routine tab: n
          click Tab {n}
        routine write: field | text
          fill {field} = {text}
        routine search: text
          do write: Search | {text}
        picture inbox
          do open: Inbox
        picture status
          do open: Status
        picture tab-2
          click Status
          do tab: 2
        picture found
          click Status
          do search: bills
        `,
    )
    expect run_command("docs/manual.txt app shots -j 1 --settle 4ms --check-undos") == printed(1, [
      "new        inbox",
      "new        status",
      "missing    tab-2",
      "missing    found",
      "broken     click Status > click Tab 2: 'Status' has no button 'Tab 2' (1 picture beneath it)",
      "broken     click Status > fill Search = bills: 'Status' has no field 'Search' (1 picture beneath it)",
      "fix        docs/manual.txt:5 in tab (1 picture)",
      "fix        docs/manual.txt:9 in search (1 picture)",
      "spoiled    status: after undoing click Inbox",
      "2 new, 0 unchanged, 2 missing, 2 broken steps, 1 spoiled",
    ])
  })
}

test "a lone CR ends a line, even a comment's" with scenarios {
  with_tool(() => {
    manual = "# The Acme manual\rpicture home\r\rpicture team\r  click Team\r"
    expect run_alone(manual, settings_and_team).0
      == printed(0, ["new        home", "new        team", "2 new, 0 unchanged, 0 broken steps"])
    expect run_alone(manual.replace("\r", "\n"), settings_and_team).0
      == printed(0, ["unchanged  home", "unchanged  team", "0 new, 2 unchanged, 0 broken steps"])
  })
}

test "line numbers count CR, LF and CR LF as one line end each" with scenarios {
  with_tool(() => {
    manual = "# Steps\r\n\rroutine people\n  # It was Team\r  click People\r\npicture people\r  do people\n"
    expect run_alone(manual, settings_and_team).0 == printed(1, [
      "missing    people",
      "broken     click People: 'Home' has no button 'People' (1 picture beneath it)",
      "fix        manual.txt:5 in people (1 picture)",
      "0 new, 0 unchanged, 1 missing, 1 broken step",
    ])

    repeated = "# Steps\rpicture team\r\n  click Team\r\rpicture team\r"
    expect run_alone(repeated, settings_and_team).0
      == refusal("manual.txt:5: another picture has this name")
  })
}

test "a manual may have no pictures" with scenarios {
  with_acme(() => {
    write_file("manual", "")
    expect run_command(command) == printed(0, ["0 new, 0 unchanged, 0 broken steps"])
  })
}

test "a mistake in a routine is refused before the folder is touched" with scenarios {
  (text, message) = each(
    (
      "picture home\nroutine again\n  click More\n  do again\n",
      "4: this makes a routine use itself",
    ),
    (
      `
        routine dialog: label | close
          click {label}
          undo click {label} -> click {close}
        picture a
          do dialog: Help | Close
        picture b
          do dialog: Help | Cancel
        `,
      "3: this action has a different undo already",
    ),
    (
      "routine r\n" + "  back\n".repeat(1000) + "picture a\n" + "  do r\n".repeat(101),
      "1103: writing out the pictures would take more than 100,000 lines of routines",
    ),
  )
  with_acme(() => {
    write_file("manual", text)

    // Touching this folder would be refused with another message.
    write_file("shots", "a file")
    expect run_command(command) == refusal("manual:{message}")
  })
}

test "a picture can't have an `undo`, and only a routine may repeat one" with scenarios {
  routine = "routine help\n  click Help\n"
  uses_it = "picture help\n  do help\n"
  undo = "undo click Help -> back\n"
  (text, message) = each(
    (
      "{routine}{uses_it}  {undo}",
      "5: expected 'click LABEL', 'fill FIELD = TEXT', 'back' or 'do NAME'",
    ),
    ("{routine}  {undo}{undo}{uses_it}{undo}", "7: this action has an undo already"),
  )
  with_tool([("manual", text), ("app", help_app)], () => {
    expect run_command(command) == refusal("manual:{message}")
  })
}

test "a message that lists the kinds of line offers routines and `do` just where they're allowed"
    with scenarios {
  actions = "expected 'click LABEL', 'fill FIELD = TEXT'"
  (text, message) = each(
    (
      "rootine a",
      "1: expected 'picture NAME', 'routine NAME', 'undo ACTION -> ACTION', or an indented action or 'do'",
    ),
    ("  do a", "1: an indented action or 'do' has to follow a 'picture' or 'routine' line"),
    ("picture a\n  doo b", "2: {actions}, 'back' or 'do NAME'"),
    ("routine a\n  doo b", "2: {actions}, 'back' or 'do NAME'"),
    ("undo click A -> do b", "1: {actions} or 'back'"),
    ("routine a\n  undo do b -> back", "2: {actions} or 'back'"),
  )
  with_acme(() => {
    write_file("manual", text)
    expect run_command(command) == refusal("manual:{message}")
  })
}
