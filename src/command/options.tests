// What each option does, and the command lines that are refused.
import server/scenarios { run_command, write_file }
import ../main { command, refusal, with_tool }
import ./sample_apps { acme, help_app, with_acme }

// Runs a command that takes every picture, and returns how long it took in whole seconds.
fn seconds_with(options: Str) -> Int {
  start = Clock.monotonic()
  expect run_command("{command} {options}").exit_code == 0
  (Clock.monotonic() - start).seconds()
}

test "the work is divided among as many sessions as --sessions says" with scenarios {
  (options, seconds) = each(("-j 1", 16), ("--sessions 2", 8), ("", 4), ("-j 8", 2))
  with_acme(() => {
    // With no undo, each of these takes a fresh account, and so about a second.
    write_file("manual", List.filled_by(16, n => "picture p{n}\n  fill N = {n}\n").join(""))
    write_file("app", acme.replace("300", "800").replace(`"Home",`, `"Home", "fields": ["N"],`))
    expect seconds_with(options) == seconds
  })
}

test "each screen on the way is watched for as long as --settle says" with scenarios {
  (options, seconds) = each(("", 0), ("--settle 1s", 2), ("--settle 20s --timeout 1m", 40))
  with_acme(() => {
    write_file("manual", "picture help\n  click Help")
    expect seconds_with(options) == seconds
  })
}

test "a screen can need a quarter of --settle to spare within --timeout" with scenarios {
  (load_ms, exit_code) = each((2400, 0), (2600, 1))
  with_tool(() => {
    write_file("manual", "picture help\n  click Help")
    write_file(
      "app",
      help_app.replace(`"title": "Help"`, `"title": "Help", "load_ms": ` + "{load_ms}"),
    )
    result = run_command("{command} --settle 2s")
    expect result.exit_code == exit_code
    expect result.stdout.contains("click Help: the screen didn't settle") == (exit_code == 1)
  })
}

test "an action that hangs is waited for as long as --timeout says" with scenarios {
  (options, seconds) = each(("", 5), ("--timeout 1s", 1), ("--timeout 1m", 60))
  with_acme(() => {
    write_file("manual", "picture help\n  click Help")
    write_file("app", acme.replace(`"label": "Help"`, `"label": "Help", "hangs": 1`))
    expect seconds_with(options) == seconds
  })
}

test "--settle may be from 1ms to half the timeout" with scenarios {
  (settle, exit_code) = each(("999us", 2), ("1ms", 0), ("2500ms", 0), ("2501ms", 2))
  with_acme(() => {
    expect run_command("{command} --settle {settle}").exit_code == exit_code
  })
}

test "a --settle that's more than half of the given --timeout is refused by name" with scenarios {
  with_acme(() => {
    result = run_command("{command} --timeout 1s --settle 501ms")
    expect result.exit_code == 2 and result.stdout == ""
    expect result.stderr.contains("--settle has to be from 1ms to half of --timeout")
  })
}

test "bad input is refused, with where it's wrong" with scenarios {
  with_acme(() => {
    expect run_command("absent app shots") == refusal("absent: no such file or folder")
    for option in ["-j 0", "--settle 0ms", "--settle 3s", "--timeout 0s"] {
      expect run_command("{command} {option}").exit_code == 2
    }

    write_file("taken", "")
    expect run_command("manual app taken").exit_code == 2

    write_file("app", acme.replace(`"opens": "help"`, `"opens": "faq"`))
    expect run_command(command) == refusal("app: there's no screen 'faq'")

    write_file("manual", "picture a\npicture a\n")
    expect run_command(command) == refusal("manual:2: another picture has this name")
  })
}
