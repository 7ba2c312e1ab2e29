// Second takings and spoiled pictures, with --check-undos.
import server/scenarios { run_command, start_command, wait, write_file }
import ../browser { Browser }
import ../main { command, picture, printed, run_alone, with_tool }
import ./sample_apps { mail_manual, with_mailroom }

const trusting = "{command} -j 1 --settle 4ms"
const checking = "{trusting} --check-undos"

test "--check-undos names a picture that an undo spoiled, and saves the true one" with scenarios {
  spoiled = "spoiled    status: after undoing click Inbox"
  with_mailroom(() => {
    expect run_command(checking) == printed(1, [
      "new        inbox",
      "new        status",
      spoiled,
      "2 new, 0 unchanged, 0 broken steps, 1 spoiled",
    ])
    expect picture("status").contains("Unread 3")

    write_file("plain", mail_manual(["Inbox", "Status"], undoable: []))
    expect run_command("plain app shots -j 1 --settle 4ms")
      == printed(0, ["unchanged  inbox", "unchanged  status", "0 new, 2 unchanged, 0 broken steps"])
    expect run_command(checking) == printed(1, [
      "unchanged  inbox",
      "unchanged  status",
      spoiled,
      "0 new, 2 unchanged, 0 broken steps, 1 spoiled",
    ])

    // An ordinary run trusts the undo, so the next check's first image matches the file.
    expect run_command(trusting)
      == printed(0, ["unchanged  inbox", "new        status", "1 new, 1 unchanged, 0 broken steps"])
    expect picture("status").contains("Unread 0")
    expect run_command(checking) == printed(1, [
      "unchanged  inbox",
      "new        status",
      spoiled,
      "1 new, 1 unchanged, 0 broken steps, 1 spoiled",
    ])
    expect picture("status").contains("Unread 3")
  })
}

test "--check-undos adds nothing to the report if the undos are sound" with scenarios {
  undoable: List<Str> = ["Alerts", "Status", "Summary", "Wizard"]
  with_mailroom(() => {
    write_file("manual", "picture home\n" + mail_manual(["Inbox"] + undoable, undoable))
    expect run_command("{command} -j 4 --settle 4ms --check-undos") == printed(0, [
      "new        home",
      "new        inbox",
      "new        alerts",
      "new        status",
      "new        summary",
      "new        wizard",
      "6 new, 0 unchanged, 0 broken steps",
    ])
  })
}

test "a spoiled picture lists all that was undone since the last reset" with scenarios {
  undoable: List<Str> = ["Inbox", "Alerts", "Summary", "Status"]
  with_mailroom(() => {
    write_file(
      "manual",
      "undo click Wizard -> click Close\n" + mail_manual(["Wizard"] + undoable, undoable),
    )
    expect run_command(checking) == printed(1, [
      "new        wizard",
      "new        inbox",
      "new        alerts",
      "new        summary",
      "new        status",
      "bad undo   click Wizard -> click Close: 'Wizard' has no button 'Close'",
      "spoiled    summary: after undoing click Alerts, click Inbox",
      "spoiled    status: after undoing click Alerts, click Inbox, click Summary",
      "5 new, 0 unchanged, 0 broken steps, 2 spoiled",
    ])
  })
}

test "--check-undos finds a step that only works after an undo" with scenarios {
  with_tool(() => {
    write_file(
      "app",
      `
        {
          "name": "Mailroom", "start": "home",
          "screens": {
            "home": {
              "title": "Home",
              "buttons": [{"label": "Tour", "opens": "tour"}, {"label": "More", "opens": "more"}]
            },
            "tour": {"title": "Tour", "buttons": [{"label": "Close", "opens": "home-after-tour"}]},
            "home-after-tour": {
              "title": "Home",
              "buttons": [
                {"label": "Tour", "opens": "tour"}, {"label": "More", "opens": "more-after-tour"}
              ]
            },
            "more": {"title": "More"},
            "more-after-tour": {"title": "More", "buttons": [{"label": "Export", "opens": "export"}]},
            "export": {"title": "Export"}
          }
        }
        `,
    )
    write_file(
      "manual",
      """
        undo click Tour -> click Close
        picture tour
          click Tour
        picture export
          click More
          click Export
        """,
    )
    write_file("shots/export.svg", "<svg/>\n")
    expect run_command(checking) == printed(1, [
      "new        tour",
      "kept       export",
      "broken     click More > click Export: 'More' has no button 'Export' (1 picture beneath it)",
      "1 new, 0 unchanged, 1 kept, 1 broken step",
    ])
    expect picture("export") == "<svg/>\n"
  })
}

test "an undo after a broken step is checked like any other" with scenarios {
  manual = `
    undo click Inbox -> back
    picture archived
      click Inbox
      click Archive
    picture status
      click Status
    `
  screens = `
    {
      "home": {
        "title": "Home",
        "buttons": [
          {"label": "Inbox", "opens": "inbox", "sets": {"unread": "0"}},
          {"label": "Status", "opens": "status"}
        ]
      },
      "inbox": {"title": "Inbox"},
      "status": {"title": "Status", "text": ["Unread {unread}"]}
    }
    `
  with_tool(() => {
    expect run_alone(manual, screens, "--check-undos").0 == printed(1, [
      "missing    archived",
      "new        status",
      "broken     click Inbox > click Archive: 'Inbox' has no button 'Archive' (1 picture beneath it)",
      "spoiled    status: after undoing click Inbox",
      "1 new, 0 unchanged, 1 missing, 1 broken step, 1 spoiled",
    ])
    expect picture("status").contains("Unread 3")
  })
}

test "lost work exits with 3, even if the picture is spoiled too" with scenarios {
  with_mailroom(() => {
    write_file("shots/status.svg/inside", "")
    expect run_command(checking) == printed(3, [
      "new        inbox",
      "unsaved    status: shots/status.svg: it's a folder",
      "spoiled    status: after undoing click Inbox",
      "1 new, 0 unchanged, 1 unsaved, 0 broken steps, 1 spoiled",
    ])
  })
}

test "a run that's stopped during its second takings changes no picture" with scenarios {
  with_mailroom(() => {
    // The first takings wait for four screens, and the second for two more.
    process = start_command("{command} -j 1 --settle 2s --check-undos")
    wait(11s)
    expect Browser.reset.calls.size == 2
    process.signal(:kill)
    expect process.wait_for_exit(1s) is some(code) and code != 0
    expect picture("inbox") == "no file" and picture("status") == "no file"
  })
}
