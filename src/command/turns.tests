// Several runs on one folder: waiting for a turn, and reading the inputs again when it comes.
import sim
import tasks
import server/scenarios {
  HostProcess, check_concurrent, remove_file, run_command, start_command, wait, write_file,
}
import ../main { command, picture }
import ./sample_apps { acme, acme_pictures, small_app, with_acme, with_small_app }

// The small app is in the file `app`, and another design of it is in `other`.
fn with_two_small_designs(scene: fn()) {
  with_small_app(() => {
    write_file("other", small_app("Apex"))
    scene()
  })
}

pub const waiting = "retake: waiting for another run on shots\n"

// Starts a run that holds the folder for 16 seconds, and returns a second one that's waiting for
// it.
pub fn start_waiting_run() -> HostProcess {
  _ = start_command("{command} --settle 16s --timeout 1m")
  wait(1s)
  second = start_command(command)
  wait(100ms)
  expect second.stderr() == waiting
  second
}

test "two runs at once leave the pictures of one design" with scenarios {
  with_acme(() => {
    write_file("other", acme.replace("Acme", "Apex"))
    commands = [command, "manual other shots"]
    results = simulate(only: [], () => tasks.map(commands, line => run_command(line)))
    expect results.all(result => result.stdout.ends_with("5 new, 0 unchanged, 0 broken steps\n"))
    expect acme_pictures().count(image => image.contains("Apex")) is 0 | 5
  })
}

test "two short runs at once leave the pictures of one design" with scenarios {
  with_two_small_designs(() => {
    commands = [command, "manual other shots"]
    results = simulate(only: [], () => tasks.map(commands, line => run_command(line)))
    expect results.all(result => result.stdout.ends_with("2 new, 0 unchanged, 0 broken steps\n"))
    expect picture("a") == picture("b")
  })
}

test "wherever a run is paused, a second one acts as if they had taken turns" with scenarios {
  with_two_small_designs(() => check_concurrent(command, "manual other shots"))
}

test "a second run waits for the first, even while that one is only taking pictures"
    with scenarios {
  with_two_small_designs(() => {
    slow = start_command("{command} --settle 2s")
    wait(1s)
    expect run_command("manual other shots").exit_code == 0
    expect slow.wait_for_exit(1m) == 0
    expect picture("a").contains("Apex") and picture("b").contains("Apex")
  })
}

test "a run that waits says so at once, and says nothing more" with scenarios {
  with_two_small_designs(() => {
    first = start_command("{command} --settle 16s --timeout 1m")
    wait(1s)
    second = start_command("manual other shots")
    wait(100ms)
    expect second.stderr() == waiting
    expect second.wait_for_exit(1m) == 0 and second.stderr() == waiting
    expect first.wait_for_exit(1m) == 0 and first.stderr() == ""
  })
}

type Seconds = Int where 2 <= it <= 150
type Latecomers = List<Spelling> where it.size <= 3

table Spelling | typed: Str {
  plain        | "my_shots"
  slashed      | "my_shots/"
  dotted       | "./my_shots"
  roundabout   | "my_shots/../my_shots"
}

test "however long runs wait, each prints one line with its folder as typed, and no other run does" (
  held_for: Seconds,
  latecomers: Latecomers,
) with scenarios {
  set_time_limit(240s)
  with_two_small_designs(() => {
    first = start_command("manual app my_shots --settle {held_for}s --timeout 10m")
    wait(1s)
    others = latecomers.map(folder => start_command("manual other {folder.typed}"))
    lines = latecomers.map(folder => "retake: waiting for another run on {folder.typed}\n")
    expect run_command("manual app elsewhere").stderr == ""
    expect others.map(other => other.stderr()) == lines

    expect first.wait_for_exit(10m) == 0 and first.stderr() == ""
    expect others.all(other => other.wait_for_exit(1m) == 0)
    expect others.map(other => other.stderr()) == lines
    expect run_command("manual app my_shots").stderr == ""
  })
}

test "a run uses the manual and the app as they are when its turn comes" with scenarios {
  with_small_app(() => {
    second = start_waiting_run()
    write_file("app", small_app("Apex"))
    write_file("manual", "picture a\npicture b\npicture c")
    expect second.wait_for_exit(1m) == 0 and second.stderr() == waiting
    expect second.stdout().ends_with("3 new, 0 unchanged, 0 broken steps\n")
    expect ["a", "b", "c"].all(name => picture(name).contains(">Apex<"))
  })
}

test "a run whose input has gone wrong by its turn is refused, and changes no picture"
    with scenarios {
  (file, text, message) = each(
    ("app", some(small_app("Apex").first_bytes(30)), "app: "),
    ("app", none, "app: no such file or folder\n"),
    ("manual", some("picture a\npicture a"), "manual:2: another picture has this name\n"),
    ("manual", none, "manual: no such file or folder\n"),
  )
  with_small_app(() => {
    second = start_waiting_run()
    write_file("app", small_app("Apex"))
    if text is some(changed) { write_file(file, changed) } else { remove_file(file) }
    expect second.wait_for_exit(1m) == 2 and second.stdout() == ""
    expect second.stderr().starts_with("{waiting}retake: {message}")
    expect picture("a").contains(">Acme<") and picture("b").contains(">Acme<")
  })
}

test "a run whose input is wrong at the start is refused without waiting" with scenarios {
  with_small_app(() => {
    second = start_waiting_run()
    write_file("wrong", "nonsense")
    result = run_command(each("wrong app shots", "manual wrong shots"))
    expect result.exit_code == 2 and result.stderr.starts_with("retake: wrong:")
    expect picture("a") == "no file" and second.wait_for_exit(1m) == 0
  })
}

type Event = redesign | add_picture | start_run | pause
type Events = List<Event> where it.size <= 10

// Each run holds the folder for a second, so several are often waiting.
test "whichever run goes last, the folder ends up with the manual and the design of its turn" (
  events: Events,
) with scenarios {
  set_time_limit(120s)
  slow = "{command} --settle 1s"
  with_small_app(() => {
    var version = 0, book = "picture p0\n", runs = List<HostProcess>()
    write_file("manual", book)
    for event in events + [:redesign, :start_run] {
      match event {
        :redesign => {
          version += 1
          write_file("app", small_app("v{version}"))
        }
        :add_picture => {
          book += "picture p{book.lines().size}\n"
          write_file("manual", book)
        }
        :start_run => runs.push(start_command(slow))
        :pause => wait(600ms)
      }

      wait(10ms)
    }

    // Only the run that has the folder now may have missed a change.
    unfinished = runs.filter(process => process.exit_code() is none)
    expect runs.all(process => process.wait_for_exit(1m) == 0)
    count = book.lines().size
    expect unfinished.count(process => process.stdout().lines().size != count + 1) <= 1
    for index in 0..count { expect picture("p{index}").contains(">v{version}<") }
  })
}

// A run that needn't wait has a turn too, which may come well after it first read its inputs.
test "wherever a run is paused, it never replaces the pictures of a later design" with scenarios {
  operation = each(1..=60)
  with_small_app(() => {
    (first, second) = sim.pause_at_file_operation(
      operation,
      5s,
      () => run_command(command),
      _ => {
        write_file("app", small_app("Apex"))
        run_command(command)
      },
    )

    if operation == 60 { expect second is none }  // So no operation was left out.
    expect first.exit_code == 0
    expect ["a", "b"].all(name => picture(name).contains(">Apex<")) == (second is not none)
  })
}
