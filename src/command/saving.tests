// Which files a run writes, and what happens if it can't write them or is stopped.
import unix
import server/scenarios { power_loss, read_file, run_command, start_command, wait, write_file }
import ../browser { Browser }
import ../main { command, picture, printed, with_tool }
import ./sample_apps { acme, acme_names, acme_pictures, help_app, with_acme }

test "pictures are new at first, then unchanged, and new again where the design changes"
    with scenarios {
  with_acme(() => {
    expect run_command(command) == printed(0, [
      "new        home",
      "new        settings",
      "new        billing",
      "new        paid",
      "new        help",
      "5 new, 0 unchanged, 0 broken steps",
    ])
    expect picture("paid").contains("Paid: yes") and picture("billing").contains("Paid: <")
    expect run_command("{command} -j {each(1, 2, 9)}").stdout
      .ends_with("0 new, 5 unchanged, 0 broken steps\n")

    write_file("app", acme.replace("Your bill", "Invoices"))
    expect run_command(command) == printed(0, [
      "unchanged  home",
      "unchanged  settings",
      "new        billing",
      "new        paid",
      "unchanged  help",
      "2 new, 3 unchanged, 0 broken steps",
    ])
    expect picture("billing").contains("Invoices")
  })
}

test "a picture is new if its file differs by a single byte" with scenarios {
  with_acme(() => {
    expect run_command(command).exit_code == 0
    image = picture("help")
    write_file(
      "shots/help.svg",
      each(image + " ", Text(image.trim_end()), image.replace("Ask", "Asc")),
    )
    expect run_command(command).stdout.lines().last_items(2)
      == ["new        help", "1 new, 4 unchanged, 0 broken steps"]
    expect picture("help") == image
  })
}

test "a hang and a crash change no picture" with scenarios {
  with_acme(() => {
    expect run_command(command).exit_code == 0
    write_file(
      "app",
      acme.replace(`"label": "Billing"`, `"label": "Billing", "hangs": 1, "crashes": 1`),
    )
    expect run_command(command).stdout.ends_with("0 new, 5 unchanged, 0 broken steps\n")
  })
}

test "a session that crashes while its screen settles changes no picture" with scenarios {
  with_acme(() => {
    expect run_command(command).exit_code == 0
    Browser.look.answer_next(:gone)
    expect run_command(command).stdout.ends_with("0 new, 5 unchanged, 0 broken steps\n")
    expect Browser.look returned :gone
  })
}

test "pictures whose names nearly match each get their own file" with scenarios {
  long = "x".repeat(200)
  (taken, kept) = each(("a-b", "a_b"), ("a_b", "a-b"), ("01", "1"), ("{long}a", "{long}b"))
  with_acme(() => {
    write_file("shots/{kept}.svg", "old")
    write_file("manual", "picture {taken}\npicture {kept}\n  click Absent")
    expect run_command(command).exit_code == 1
    expect picture(taken).contains("Home") and picture(kept) == "old"
  })
}

test "files that the manual doesn't name are left alone" with scenarios {
  others = ["shots/retired.svg", "shots/home.png", "shots/home", "shots/old/home.svg"]
  with_acme(() => {
    for path in others { write_file(path, "mine") }
    expect run_command(command).exit_code == 0
    expect others.all(path => read_file(path) == "mine")
  })
}

test "a picture that can't be saved doesn't stop the others" with scenarios {
  with_acme(() => {
    write_file("shots/home.svg/inside", "")
    result = run_command(command)
    expect result.exit_code == 3
    expect result.stdout.starts_with("unsaved    home: shots/home.svg: it's a folder\n")
    expect result.stdout.ends_with("4 new, 0 unchanged, 1 unsaved, 0 broken steps\n")
  })
}

test "lost work exits with 3, even if a step is broken too" with scenarios {
  with_acme(() => {
    write_file("app", acme.replace(`"Billing"`, `"Plans"`))
    unread = start_command(command)
    unread.close_output()
    expect unread.wait_for_exit(1m) == 3
    expect unread.stderr().starts_with("retake: the report is incomplete: ")
    expect picture("help").contains("Ask us")

    write_file("other/home.svg/inside", "")
    expect run_command("manual app other").exit_code == 3
  })
}

test "an unsaved picture and a broken step are both reported, with no line of the app's own"
    with scenarios {
  with_tool(() => {
    write_file(
      "manual",
      "picture home\npicture help\n  click Help\npicture faq\n  click Help\n  click FAQ\n",
    )
    write_file("app", help_app.replace(`"title": "Help"`, `"title": "Help\nnew        faq"`))
    write_file("shots/home.svg/inside.txt", "mine\n")
    expect run_command("{command} -j 1 --settle 4ms") == printed(3, [
      "unsaved    home: shots/home.svg: it's a folder",
      "new        help",
      "missing    faq",
      "broken     click Help > click FAQ: 'Help\u{fffd}new        faq' has no button 'FAQ' (1 picture beneath it)",
      "1 new, 0 unchanged, 1 missing, 1 unsaved, 1 broken step",
    ])
  })
}

test "a run that's stopped while a session is still working changes no picture" with scenarios {
  with_acme(() => {
    for name in acme_names { write_file("shots/{name}.svg", "old") }
    write_file("app", acme.replace(`"label": "Pay"`, `"label": "Pay", "hangs": 1`))
    process = start_command("{command} --timeout 1m")
    wait(30s)
    process.signal(each(unix.SignalKind.kill, :int))
    expect process.wait_for_exit(1s) is some(code) and code != 0
    expect acme_pictures().all(image => image == "old")
  })
}

test "whatever fails, each picture is whole, and another run finishes the job" with scenarios {
  with_acme(() => {
    expect run_command(command).exit_code == 0
    before = acme_pictures()

    write_file("app", acme.replace("Acme", "Apex").replace(`"Pay"`, `"Pay", "crashes": 99`))
    after = acme_names.map(name => {
      if name == "paid" { picture(name) } else { picture(name).replace("Acme", "Apex") }
    })

    first = simulate(() => run_command(command))
    for index, image in acme_pictures() { expect image == before[index] or image == after[index] }
    for index, name in acme_names {
      if first.stdout.contains("new        {name}\n") { expect picture(name) == after[index] }
    }

    expect run_command(command).exit_code == 1
    power_loss()
    expect acme_pictures() == after
  })
}
