// Steps that fail: when they're called broken, and how many sign-ups they cost.
import server/scenarios { run_command, write_file }
import ../main { command, picture, printed, run_alone, with_tool }
import ./sample_apps { acme, help_app, with_acme }

test "a broken step is reported once, and the old pictures beneath it stay" with scenarios {
  with_acme(() => {
    write_file("shots/billing.svg", "old")
    write_file("app", acme.replace(`"Billing"`, `"Plans"`))
    expect run_command(command) == printed(1, [
      "new        home",
      "new        settings",
      "kept       billing",
      "missing    paid",
      "new        help",
      "broken     click Settings > click Billing: 'Your settings' has no button 'Billing' (2 pictures beneath it)",
      "3 new, 0 unchanged, 1 kept, 1 missing, 1 broken step",
    ])
    expect picture("billing") == "old" and picture("paid") == "no file"
  })
}

test "each kind of lasting trouble is named" with scenarios {
  (from, to, line) = each(
    (`"label": "Help"`, `"label": "Help", "hangs": 99`, "click Help: it timed out (1 picture"),
    (
      `"label": "Help"`,
      `"label": "Help", "crashes": 99`,
      "click Help: the session crashed (1 picture",
    ),
    (`"Ask us"`, `"Ask us", "load_ms": 9000`, "click Help: the screen didn't settle (1 picture"),
    (`"Ask us"`, `"Ask us", "slide_ms": 9000`, "click Help: the screen didn't settle (1 picture"),
    ("300", "9000", "a fresh account: it timed out (5 pictures"),
  )
  with_acme(() => {
    write_file("app", acme.replace(from, to))
    result = run_command(command)
    expect result.exit_code == 1
    expect result.stdout.lines().filter(shown => shown.starts_with("broken"))
      == ["broken     {line} beneath it)"]
    expect run_command("{command} --timeout 10s").exit_code
      == if to.contains("9000") { 0 } else { 1 }
  })
}

test "hangs and crashes add up to three failures, and the last one is named" with scenarios {
  manual = `
    picture help
      click Help
    picture export
      click Export
    picture print
      click Print
    picture reports
      click Reports
    `
  screens = `
    {
      "home": {
        "title": "Home",
        "buttons": [
          {"label": "Help", "opens": "help", "hangs": 1, "crashes": 1},
          {"label": "Export", "hangs": 1, "crashes": 2},
          {"label": "Print", "hangs": 3},
          {"label": "Reports", "opens": "reports"}
        ]
      },
      "help": {"title": "Help"},
      "reports": {"title": "Reports", "load_ms": 60000}
    }
    `
  with_tool(() => {
    expect run_alone(manual, screens, "--timeout 400ms").0 == printed(1, [
      "new        help",
      "missing    export",
      "missing    print",
      "missing    reports",
      "broken     click Export: the session crashed (1 picture beneath it)",
      "broken     click Print: it timed out (1 picture beneath it)",
      "broken     click Reports: the screen didn't settle (1 picture beneath it)",
      "1 new, 0 unchanged, 3 missing, 3 broken steps",
    ])
  })
}

test "a fresh account that can't be had is above every picture, and has no line to fix"
    with scenarios {
  with_tool(() => {
    write_file("manual", "routine help\n  click Help\npicture home\npicture help\n  do help\n")
    write_file("app", help_app.replace(`"start"`, `"sign_up_ms": 60000, "start"`))
    write_file("shots/home.svg", "<svg/>\n")
    expect run_command("{command} -j 2 --settle 4ms --timeout 300ms") == printed(1, [
      "kept       home",
      "missing    help",
      "broken     a fresh account: it timed out (2 pictures beneath it)",
      "0 new, 0 unchanged, 1 kept, 1 missing, 1 broken step",
    ])
  })
}

test "a step that fails only because of an undo isn't called broken" with scenarios {
  manual = `
    undo click Edit -> click Cancel
    picture editor
      click Edit
    picture export
      click Reports
      click Export
    `
  screens = `
    {
      "home": {
        "title": "Home",
        "buttons": [{"label": "Edit", "opens": "editor"}, {"label": "Reports", "opens": "reports"}]
      },
      "draft": {
        "title": "Home",
        "buttons": [{"label": "Edit", "opens": "editor"}, {"label": "Reports", "opens": "locked"}]
      },
      "editor": {"title": "Editor", "buttons": [{"label": "Cancel", "opens": "draft"}]},
      "reports": {"title": "Reports", "buttons": [{"label": "Export", "opens": "export"}]},
      "locked": {"title": "Reports are locked"},
      "export": {"title": "Export"}
    }
    `
  report = ["new        editor", "new        export", "2 new, 0 unchanged, 0 broken steps"]
  with_tool(() => { expect run_alone(manual, screens) == (printed(0, report), 2) })
}

test "a click that took effect before it hung isn't repeated on the screen that it opened"
    with scenarios {
  screens = `
    {
      "home": {"title": "Home", "buttons": [{"label": "Next", "opens": "second", "hangs": 1}]},
      "second": {"title": "Second", "buttons": [{"label": "Next", "opens": "third"}]},
      "third": {"title": "Third"}
    }
    `
  with_tool(() => {
    expect run_alone("picture second\n  click Next", screens)
      == (printed(0, ["new        second", "1 new, 0 unchanged, 0 broken steps"]), 2)
    expect picture("second").contains(">Second</text>")
  })
}

test "a `back`, a `fill` and a `click` that fail cost no sign-up" with scenarios {
  manual = `
    picture nowhere
      back
    picture phone
      click Settings
      fill Phone = 555
    picture saved
      click Settings
      click Save
    picture named
      click Settings
      fill Name = Ada
    `
  screens = `
    {
      "home": {"title": "Home", "buttons": [{"label": "Settings", "opens": "settings"}]},
      "settings": {"title": "Settings", "fields": ["Name"], "buttons": [{"label": "Apply"}]}
    }
    `
  with_tool(() => {
    (result, sign_ups) = run_alone(manual, screens)
    expect result == printed(1, [
      "missing    nowhere",
      "missing    phone",
      "missing    saved",
      "new        named",
      "broken     back: there's no screen to go back to (1 picture beneath it)",
      "broken     click Settings > click Save: 'Settings' has no button 'Save' (1 picture beneath it)",
      "broken     click Settings > fill Phone = 555: 'Settings' has no field 'Phone' (1 picture beneath it)",
      "1 new, 0 unchanged, 3 missing, 3 broken steps",
    ])
    expect sign_ups == 1
  })
}

test "a button that's renamed on each page costs one sign-up for each, and not three"
    with scenarios {
  manual = `
    routine open: label
      click {label}
      undo click {label} -> back

    routine saved: page
      do open: {page}
      click Save

    picture home
    picture plans-saved
      do saved: Plans
    picture cards-saved
      do saved: Cards
    picture roles-saved
      do saved: Roles
    `
  form = `"text": ["{saved}"], "buttons": [{"label": "Save", "sets": {"saved": "Saved."}}]`
  screens = `
    {
      "home": {
        "title": "Home",
        "buttons": [
          {"label": "Plans", "opens": "plans"},
          {"label": "Cards", "opens": "cards"},
          {"label": "Roles", "opens": "roles"}
        ]
      },
      "plans": {"title": "Plans", FORM},
      "cards": {"title": "Cards", FORM},
      "roles": {"title": "Roles", FORM}
    }
    `.replace("FORM", form)
  with_tool(() => {
    expect run_alone(manual, screens).0 == printed(0, [
      "new        home",
      "new        plans-saved",
      "new        cards-saved",
      "new        roles-saved",
      "4 new, 0 unchanged, 0 broken steps",
    ])

    (result, sign_ups) = run_alone(manual, screens.replace(`"Save"`, `"Apply"`))
    expect result == printed(1, [
      "unchanged  home",
      "kept       plans-saved",
      "kept       cards-saved",
      "kept       roles-saved",
      "broken     click Cards > click Save: 'Cards' has no button 'Save' (1 picture beneath it)",
      "broken     click Plans > click Save: 'Plans' has no button 'Save' (1 picture beneath it)",
      "broken     click Roles > click Save: 'Roles' has no button 'Save' (1 picture beneath it)",
      "fix        manual.txt:7 in saved (3 pictures)",
      "0 new, 1 unchanged, 3 kept, 3 broken steps",
    ])
    expect sign_ups == 3
  })
}

test "with Save and Send gone, a run signs up once, or twice if it undid Help first"
    with scenarios {
  (has_help, expected_sign_ups) = each((false, 1), (true, 2))
  help = if has_help { "undo click Help -> back\npicture help\n  click Help\n" } else { "" }
  manual =
    help + "picture saved\n  click Save\npicture sent\n  click Send\npicture about\n  click About"
  screens = `
    {
      "home": {
        "title": "Home",
        "buttons": [{"label": "Help", "opens": "help"}, {"label": "About", "opens": "about"}]
      },
      "help": {"title": "Help"},
      "about": {"title": "About"}
    }
    `
  lines: List<Str> = [
    "new        help",
    "missing    saved",
    "missing    sent",
    "new        about",
    "broken     click Save: 'Home' has no button 'Save' (1 picture beneath it)",
    "broken     click Send: 'Home' has no button 'Send' (1 picture beneath it)",
    if has_help {
      "2 new, 0 unchanged, 2 missing, 2 broken steps"
    } else {
      "1 new, 0 unchanged, 2 missing, 2 broken steps"
    },
  ]
  with_tool(() => {
    expect run_alone(manual, screens)
      == (printed(1, if has_help { lines } else { lines[1..] }), expected_sign_ups)
  })
}
