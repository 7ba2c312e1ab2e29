// Which undos are called bad, and where a recipe's `back` leads after one.
import json
import server/scenarios { run_command, write_file }
import ../app { App }
import ../app_model { Step }
import ../main { command, picture, printed, run_alone, with_tool }
import ../samples { Button, FewSessions, Recipes }
import ./sample_apps { acme, acme_manual, settings_and_team, with_acme }

test "an undo that doesn't undo is reported, and spoils no picture" with scenarios {
  with_acme(() => {
    expect run_command(command).exit_code == 0
    write_file("manual", "{acme_manual}\nundo click Pay -> back")
    result = run_command("{command} -j 1")
    expect result.exit_code == 0
    expect result.stdout.lines().last_items(2) == [
      "bad undo   click Pay -> back: it didn't bring back the screen",
      "0 new, 5 unchanged, 0 broken steps",
    ]
  })
}

test "an undo that fails after a broken step is reported, and its session starts over"
    with scenarios {
  manual = `
    undo click Wizard -> click Close
    picture finished
      click Wizard
      click Finish
    picture about
      click About
    `
  screens = `
    {
      "home": {
        "title": "Home",
        "buttons": [{"label": "Wizard", "opens": "wizard"}, {"label": "About", "opens": "about"}]
      },
      "wizard": {"title": "Wizard"},
      "about": {"title": "About"}
    }
    `
  with_tool(() => {
    (result, sign_ups) = run_alone(manual, screens)
    expect result == printed(1, [
      "missing    finished",
      "new        about",
      "broken     click Wizard > click Finish: 'Wizard' has no button 'Finish' (1 picture beneath it)",
      "bad undo   click Wizard -> click Close: 'Wizard' has no button 'Close'",
      "1 new, 0 unchanged, 1 missing, 1 broken step",
    ])
    expect sign_ups == 2
  })
}

test "a recipe's `back` goes where it would in a fresh account, whatever was undone before"
    with scenarios {
  with_acme(() => {
    // Cancel brings back the earlier screen, but leaves the bill in the history.
    write_file(
      "app",
      acme.replace(`"Pay", "sets": {"paid": "yes"}`, `"Cancel", "opens": "settings"`),
    )
    write_file(
      "manual",
      """
        undo click Billing -> click Cancel
        picture billing
          click Settings
          click Billing
        picture home
          click Settings
          back
        """,
    )
    expect run_command(command)
      == printed(0, ["new        billing", "new        home", "2 new, 0 unchanged, 0 broken steps"])
    expect picture("home").contains(">Home</text>")
  })
}

test "a `back` that an earlier Cancel led astray isn't a bad undo" with scenarios {
  manual = `
    undo click Edit -> click Cancel
    undo click Settings -> back
    undo click Team -> back
    picture edit
      click Settings
      click Edit
    picture team
      click Team
    `
  report = ["new        edit", "new        team", "2 new, 0 unchanged, 0 broken steps"]
  with_tool(() => {
    expect run_alone(manual, settings_and_team) == (printed(0, report), 2)
  })
}

test "an undo whose `back` was led astray stays in use" with scenarios {
  manual = `
    undo click Edit -> click Cancel
    undo click Settings -> back
    undo click Team -> back
    undo click Members -> back
    picture edit
      click Settings
      click Edit
    picture team-settings
      click Team
      click Settings
    picture members
      click Team
      click Members
    `
  screens = `
    {
      "home": {
        "title": "Home",
        "buttons": [{"label": "Settings", "opens": "settings"}, {"label": "Team", "opens": "team"}]
      },
      "settings": {"title": "Settings", "buttons": [{"label": "Edit", "opens": "edit"}]},
      "edit": {"title": "Edit", "buttons": [{"label": "Cancel", "opens": "settings"}]},
      "team": {
        "title": "Team",
        "buttons": [
          {"label": "Settings", "opens": "team-settings", "sets": {"tip": "Well done"}},
          {"label": "Members", "opens": "members"}
        ]
      },
      "members": {"title": "Members", "text": ["{tip}"]},
      "team-settings": {"title": "Team settings"}
    }
    `
  with_tool(() => {
    expect run_alone(manual, screens, "--check-undos").0 == printed(1, [
      "new        edit",
      "new        team-settings",
      "new        members",
      "spoiled    members: after undoing click Settings",
      "3 new, 0 unchanged, 0 broken steps, 1 spoiled",
    ])
  })
}

test "neither a click before the action nor a `fill` since excuses a bad `back`" with scenarios {
  manual = `
    undo click Edit -> click Cancel
    undo click Advanced -> back
    undo fill Name = Ada -> fill Name =
    undo click About -> back
    picture edit
      click Settings
      click Edit
    picture advanced
      click Settings
      click Advanced
      fill Name = Ada
    picture about
      click Settings
      click About
    `
  screens = `
    {
      "home": {"title": "Home", "buttons": [{"label": "Settings", "opens": "settings"}]},
      "settings": {
        "title": "Settings", "text": ["{mode}"], "fields": ["Name"],
        "buttons": [
          {"label": "Edit", "opens": "edit"},
          {"label": "Advanced", "sets": {"mode": "Advanced"}},
          {"label": "About", "opens": "about"}
        ]
      },
      "edit": {"title": "Edit", "buttons": [{"label": "Cancel", "opens": "settings"}]},
      "about": {"title": "About"}
    }
    `
  with_tool(() => {
    expect run_alone(manual, screens).0 == printed(0, [
      "new        edit",
      "new        advanced",
      "new        about",
      "bad undo   click Advanced -> back: it didn't bring back the screen",
      "3 new, 0 unchanged, 0 broken steps",
    ])
  })
}

test "`back` is still tried after an undo by a click" with scenarios {
  manual = `
    undo click Show -> click Hide
    undo click Settings -> back
    undo click Team -> back
    picture shown
      click Settings
      click Show
    picture team
      click Team
    `
  screens = `
    {
      "home": {
        "title": "Home",
        "buttons": [
          {"label": "Settings", "opens": "settings", "sets": {"tip": "Well done"}},
          {"label": "Team", "opens": "team"}
        ]
      },
      "settings": {
        "title": "Settings", "text": ["{more}"],
        "buttons": [
          {"label": "Show", "sets": {"more": "Shown"}}, {"label": "Hide", "sets": {"more": ""}}
        ]
      },
      "team": {"title": "Team", "text": ["{tip}"]}
    }
    `
  with_tool(() => {
    expect run_alone(manual, screens, "--check-undos").0 == printed(1, [
      "new        shown",
      "new        team",
      "spoiled    team: after undoing click Settings, click Show",
      "2 new, 0 unchanged, 0 broken steps, 1 spoiled",
    ])
  })
}

type WayOut = back | close

// Each step of a recipe opens a screen of its own, whose Close button opens the one before it.
fn nested_app(book: [List<Step>]) -> Text {
  var screens: Map<Text, app.Screen> = Map.of_pairs([("home", app.Screen { title: "home" })])
  for recipe in book {
    var place = "home"
    for step in recipe {
      label = step.line().trim_prefix("click ")
      next = "{place}-{label}"
      if not screens.has(next) {
        screens[place].buttons.push(app.Button { label, opens: next })
        screens[next] = app.Screen {
          title: next,
          buttons: [app.Button { label: "Close", opens: place }],
        }
      }

      place = next
    }
  }

  json.encode(App { name: "Acme", start: "home", screens })
}

test "no undo is called bad if it would work straight after its action" (
  clicks: Recipes,
  ways_out: [WayOut; 3],
  sessions: FewSessions,
) with scenarios {
  book = clicks.map(buttons => buttons.map(button => Step.click(button)))
  undos = Button.all.map(button => {
    by = if ways_out[Int(button)] is :back { "back" } else { "click Close" }
    "undo click {button.name} -> {by}\n"
  })

  with_tool(() => {
    write_file("app", nested_app(book))
    write_file("manual", undos.join("") + app_model.manual_file(book, Map()))
    result = run_command("{command} -j {sessions}")
    expect result.stdout.lines()[book.size..] == ["{book.size} new, 0 unchanged, 0 broken steps"]
    for index, buttons in clicks {
      title = "home" + buttons.map(button => "-{button.name}").join("")
      expect picture("{index}").contains(">{title}</text>")
    }
  })
}
