import ./findings { FailedUndo, Suspect }
import ./manual
import ./samples { Button, Recipes, clicks, generated_manual, manual_of }

test "pictures come in the manual's order, and then broken steps and bad undos, each sorted" {
  var findings = Findings.new()
  findings.add_failed_undo(FailedUndo { action: :click("y"), by: :back, trouble: :not_restored })
  findings.add_broken(BrokenStep { path: clicks("c"), trouble: :timed_out })
  findings.add_broken(BrokenStep { path: clicks("ab"), trouble: :refused("no such button") })
  findings.add_failed_undo(FailedUndo { action: :click("x"), by: :click("z"), trouble: :gone })

  pictures = manual_of(["y", "c", "ab", "x", "a", "abc"]).pictures
  outcomes = [Outcome.new, :kept, :missing, :unsaved("the disk is full"), :unchanged, :kept]
  expect Report("manual", pictures, outcomes, findings).text.lines() == [
    "new        y",
    "kept       c",
    "missing    ab",
    "unsaved    x: the disk is full",
    "unchanged  a",
    "kept       abc",
    "broken     click a > click b: no such button (2 pictures beneath it)",
    "broken     click c: it timed out (1 picture beneath it)",
    "bad undo   click x -> click z: the session crashed",
    "bad undo   click y -> back: it didn't bring back the screen",
    "1 new, 1 unchanged, 2 kept, 1 missing, 1 unsaved, 2 broken steps",
  ]
}

test "spoiled pictures come last, in the manual's order, unless they're beneath a broken step" {
  var findings = Findings.new()
  for name in ["a", "b", "c", "d", "e"] {
    findings.add_suspect(name, Suspect { image: "first", undone: Set.of(clicks("x")) })
    findings.add_image(name, if name == "b" { "first" } else { "second" })
  }

  findings.add_image("f", "only")
  findings.add_broken(BrokenStep { path: clicks("c"), trouble: :gone })
  findings.add_failed_undo(FailedUndo { action: :click("y"), by: :back, trouble: :gone })

  pictures = manual_of(["d", "b", "c", "a", "e", "f"]).pictures
  outcomes = [Outcome.new, :new, :kept, :unchanged, :unsaved("the disk is full"), :new]
  expect Report("manual", pictures, outcomes, findings).text.lines()[pictures.size..] == [
    "broken     click c: the session crashed (1 picture beneath it)",
    "bad undo   click y -> back: the session crashed",
    "spoiled    d: after undoing click x",
    "spoiled    a: after undoing click x",
    "spoiled    e: after undoing click x",
    "3 new, 1 unchanged, 1 kept, 1 unsaved, 1 broken step, 3 spoiled",
  ]
}

test "a spoiled picture's undone actions are sorted as text" {
  undone = Set.of([Action.fill("A", "1"), :click("a"), :fill("A 1", ""), :back, :click("B")])
  expect spoiled_line("p", undone)
    == "spoiled    p: after undoing back, click B, click a, fill A 1 =, fill A = 1"
}

const with_routines = `
  routine open: label
    click {label}
  routine start
    do open: a
  picture once
    do start
  picture twice
    do start
    do start
  routine finish
    click b
  picture finished
    do finish
  picture typed
    click a
  picture elsewhere
    do open: c
    do start
  `

test "fix lines come between broken steps and bad undos, and count each picture once" {
  var findings = Findings.new()
  for path in ["b", "aa", "a"] {
    findings.add_broken(BrokenStep { path: clicks(path), trouble: :gone })
  }

  findings.add_failed_undo(FailedUndo { action: :click("a"), by: :back, trouble: :gone })

  pictures = manual.parse(with_routines).pictures.reversed()
  outcomes = pictures.map(_ => Outcome.kept)
  expect Report("my\nmanual", pictures, outcomes, findings).text.lines()[pictures.size + 2..] == [
    "broken     click b: the session crashed (1 picture beneath it)",
    "fix        my\u{fffd}manual:4 in start (2 pictures)",
    "fix        my\u{fffd}manual:11 in finish (1 picture)",
    "bad undo   click a -> back: the session crashed",
    "0 new, 0 unchanged, 5 kept, 3 broken steps",
  ]
}

fn fix_lines(broken: [Str]) -> List<Text> {
  steps = broken.map(path => BrokenStep { path: clicks(path), trouble: :gone })
  fixes.list(manual.parse(with_routines).pictures, steps).map(fix => fix_line("m", fix))
}

test "only the failed action's line is to be fixed, and only for the pictures beneath it" {
  expect fix_lines([each("", "c", "ab", "aaa")]).is_empty()
  expect fix_lines([each("aa", "ca")]) == ["fix        m:4 in start (1 picture)"]
  expect fix_lines(["ca", "c", "a"]) == ["fix        m:4 in start (3 pictures)"]
}

fn report_after(broken: [Picture], bad_undos: [Button]) -> Text {
  var findings = Findings.new()
  for picture in broken {
    findings.add_broken(BrokenStep { path: picture.recipe, trouble: :gone })
  }

  for button in bad_undos {
    findings.add_failed_undo(FailedUndo { action: :click(button.name), by: :back, trouble: :gone })
  }

  Report("manual", [], [], findings).text
}

test "each trouble gets one line, however often and in whatever order it was found" (
  paths: Recipes,
  bad_undos: List<Button>,
) {
  broken = generated_manual(paths, []).pictures
  printed = report_after(broken, bad_undos)
  expect printed == report_after(broken.reversed() + broken, bad_undos.reversed() + bad_undos)
  expect printed.lines().count(line => line.starts_with("broken")) == Set.of(paths).size
  expect printed.lines().count(line => line.starts_with("bad undo")) == Set.of(bad_undos).size
}

test "text from the app can't add a line to the report, or control the terminal" {
  var findings = Findings.new()
  findings.add_broken(BrokenStep { path: [], trouble: :refused("a\nnew        b\u{1b}[2J") })
  expect Report("manual", [], [], findings).text.lines()[0]
    == "broken     a fresh account: a\u{fffd}new        b\u{fffd}[2J (0 pictures beneath it)"
}

test "every count in the summary is written the same way" {
  outcomes = [Outcome.new, :unchanged, :kept].repeat(1000)
  expect summary(outcomes, 1000, 0) == "1,000 new, 1,000 unchanged, 1,000 kept, 1,000 broken steps"
  expect summary([], 0, 1000) == "0 new, 0 unchanged, 0 broken steps, 1,000 spoiled"
}
