import ./browser { Browser }
import ./fake_browser { FakeBrowser, Fault, always_fault, patience }
import ./samples {
  Button, Clicks, FewSessions, Recipes, clicks, generated_manual, manual_of, spelled,
}

with Browser = FakeBrowser.new()

// Each picture's image, or "kept".
fn images(book: Manual, findings: Findings) -> Text {
  book.pictures.map(picture => findings.image_of(picture) else "kept").join(" ")
}

test "a session undoes its way from one branch to the next" {
  book = manual_of(["abc", "d", "abd", "", "abd"], undoable: "abcd")
  expect images(book, retake_all(book, 1, patience)) == "<abc> <d> <abd> <> <abd>"
  expect Browser.log == "!abc<d<<<d"
}

test "a session starts over if any action in its way has no undo" {
  book = manual_of(["axb", "ayb"], undoable: "ab")
  expect images(book, retake_all(book, 1, patience)) == "<axb> <ayb>"
  expect Browser.log == "!axb!ayb"
}

test "a session leaves what it can't undo until last, and so needn't start over" {
  book = manual_of(["x", "a"], undoable: "a")
  expect images(book, retake_all(book, 1, patience)) == "<x> <a>"
  expect Browser.log == "!a<x"
}

test "a session keeps a shared step that has no undo" {
  book = manual_of(["xa", "xb"], undoable: "ab")
  expect images(book, retake_all(book, 1, patience)) == "<xa> <xb>"
  expect Browser.log == "!xa<b"
}

test "a session starts over for a recipe's `back`, but only where it would follow an undo" {
  (book, log) = each(
    (manual_of(["ab", "ac<"], undoable: "abc<"), "!ab!ac<"),
    (manual_of(["ab", "ac", "ac<"], undoable: "abc<"), "!ab<c!ac<"),
    (manual_of(["ab", "ab<"], undoable: "abc<"), "!ab<"),
    (manual_of(["a<b", "a<c"], undoable: "abc<"), "!a<b<c"),
  )
  expect retake_all(book, 1, patience).broken.is_empty()
  expect Browser.log == log
}

test "after two failures, the picture is still taken" {
  fault = each(Fault.all)
  Browser.faults["ac"] = [fault, fault]
  book = manual_of(["ab", "acd"], undoable: "abcd")
  findings = retake_all(book, 1, patience)
  expect images(book, findings) == "<ab> <acd>" and findings.broken.is_empty()
  expect Browser.log == if fault is :refuse { "!ab<c!accd" } else { "!ab<c!ac!acd" }
}

test "a broken step is tried three times, listed once, and blocks only what's beneath it" {
  fault = each(Fault.all)
  Browser.faults["ab"] = always_fault(fault)
  book = manual_of(["a", "ab", "abc", "abd", "ac", "b"], undoable: "abcd")
  findings = retake_all(book, 1, patience)
  expect images(book, findings) == "<a> kept kept kept <ac> <b>"
  expect findings.broken.map(step => step.path) == [clicks("ab")]
  expect Browser.log == if fault is :refuse { "!abbbc<<b" } else { "!ab!ab!ab!ac<<b" }
}

test "after a refused step, a session moves on as it would after a picture just before it" {
  (book, log) = each(
    (manual_of(["x", "y", "a"]), "!xxxyyya"),
    (manual_of(["ax", "ab"]), "!axxxb"),
    (manual_of(["ax", "b"]), "!axxx!b"),
    (manual_of(["ax", "by"], undoable: "a"), "!axxx<by!byy"),
    (manual_of(["ax", "a<"]), "!axxx<"),
    (manual_of(["ax", "b<"], undoable: "a"), "!axxx!b<"),
  )
  for letters in ["x", "y", "ax", "by"] { Browser.faults[letters] = always_fault(:refuse) }
  expect retake_all(book, 1, patience).failed_undos.is_empty()
  expect Browser.log == log
}

test "a refusal after an undo is the first of three, and the others are in one fresh account" {
  Browser.faults["ac"] = always_fault(:refuse)
  book = manual_of(["ab", "ac", "ad"], undoable: "b")
  expect images(book, retake_all(book, 1, patience)) == "<ab> kept <ad>"
  expect Browser.log == "!ab<c!accd"
}

test "a step that's only refused after an undo isn't broken" {
  Browser.leaks.add("a")
  Browser.faults["B"] = always_fault(:refuse)
  book = manual_of(["a", "b"], undoable: "a")
  expect images(book, retake_all(book, 1, patience)) == "<a> <b>"
  expect Browser.log == "!a<b!b"
}

test "failures of all kinds add up, and only a refusal keeps the session" {
  (faults, log, trouble) = each(
    ([Fault.refuse, Fault.hang, Fault.refuse], "!abb!abc", Trouble.refused("no such button")),
    ([Fault.crash, Fault.refuse, Fault.flicker], "!ab!abb!ac", Trouble.unsettled),
  )
  Browser.faults["ab"] = faults.map(fault => some(fault))
  findings = retake_all(manual_of(["ab", "ac"]), 1, patience)
  expect findings.broken == [BrokenStep { path: clicks("ab"), trouble }]
  expect Browser.log == log
}

test "sessions that run into refused steps at the same time each sign up once" {
  recipes = List.filled_by(10, number => "a{number.zero_pad(2)}")
  for letters in recipes { Browser.faults[letters] = always_fault(:refuse) }
  book = manual_of(recipes.map(letters => letters[..]))
  findings = simulate(only: [], () => retake_all(book, 3, patience))
  expect findings.broken.size == 10
  expect Browser.log.count("!") == Browser.seats_used() and Browser.seats_used() > 1
}

test "failures of different steps don't add up" {
  Browser.faults["a"] = [Fault.hang, Fault.hang]
  Browser.faults["ab"] = [Fault.crash, Fault.crash]
  book = manual_of(["ab"])
  expect images(book, retake_all(book, 1, patience)) == "<ab>"
}

test "a step that breaks later blocks even the pictures that were taken beneath it" {
  Browser.faults["a"] = [none, Fault.refuse, Fault.refuse, Fault.refuse]
  book = manual_of(["ab", "ac", "d"])
  expect images(book, retake_all(book, 1, patience)) == "kept kept <d>"
}

test "without a fresh account, every picture is kept" {
  Browser.faults[""] = always_fault(:hang)
  book = manual_of(["", "a", "b"])
  findings = retake_all(book, 1, patience)
  expect images(book, findings) == "kept kept kept"
  expect findings.broken == [BrokenStep { path: [], trouble: :timed_out }]
}

test "an undo that doesn't work spoils no picture, and isn't used again" {
  Browser.dead_ends.add("ab")
  book = manual_of(["ab", "acb", "ad"], undoable: "abcd")
  findings = retake_all(book, 1, patience)
  expect images(book, findings) == "<ab> <acb> <ad>" and findings.broken.is_empty()
  expect findings.failed_undos
    == [FailedUndo { action: :click("b"), by: :back, trouble: :not_restored }]
  expect Browser.log == "!ab<!acb!ad"
}

test "sessions that run into the same bad undo list it once, whatever went wrong" {
  fault = each(Fault.all)
  for letters in ["ab", "cb"] { Browser.undo_faults[letters] = fault }
  book = manual_of(["ab", "ad", "cb", "cd"], undoable: "abcd")
  findings = simulate(only: [], () => retake_all(book, 2, patience))
  expect images(book, findings) == "<ab> <ad> <cb> <cd>" and findings.broken.is_empty()
  expect findings.failed_undos.map(undo => undo.action) == clicks("b")
}

test "an undo that two sessions try at the same moment is listed once" {
  for letters in ["ab", "cb"] { Browser.undo_faults[letters] = :hang }
  findings = retake_all(manual_of(["ab", "ad", "cb", "cd"], undoable: "abcd"), 2, patience)
  expect Browser.log.count("<") == 2
  expect findings.failed_undos
    == [FailedUndo { action: :click("b"), by: :back, trouble: :timed_out }]
}

test "each bad undo is listed, and the good ones are still used" {
  for letters in ["ab", "ac"] { Browser.undo_faults[letters] = :refuse }
  findings = retake_all(manual_of(["ab", "ac", "ad", "ae"], undoable: "abcde"), 1, patience)
  expect findings.failed_undos.map(undo => undo.action) == clicks("bc")
  expect Browser.log == "!ab<!ac<!ad<e"
}

test "sessions work at the same time, and no more of them than were asked for" {
  book = manual_of(["aa", "ab", "ba", "bb", "ca", "cb", "da", "db"], undoable: "abcd")
  start = Clock.monotonic()
  expect images(book, retake_all(book, 4, patience)) == "<aa> <ab> <ba> <bb> <ca> <cb> <da> <db>"
  expect Browser.seats_used() == 4

  // One session would wait for 23 screens.
  expect Clock.monotonic() - start < patience.settle * 10
}

test "a large manual uses all the sessions that were asked for" {
  recipes = List.filled_by(200, number => number.zero_pad(3))
  book = manual_of(recipes.map(letters => letters[..]), undoable: "0123456789")
  sessions = each(2, 20)
  expect images(book, retake_all(book, sessions, patience))
    == recipes.map(letters => "<{letters}>").join(" ")
  expect Browser.seats_used() == sessions
}

test "sessions that run into the same broken step list it once" {
  Browser.faults["a"] = always_fault(each(Fault.all))
  book = manual_of(["aa", "ab", "ac", "ad", "ae", "af", "b"])
  findings = simulate(only: [], () => retake_all(book, 3, patience))
  expect images(book, findings) == "kept kept kept kept kept kept <b>"
  expect findings.broken.map(step => step.path) == [clicks("a")]
}

// Each spoiled picture's name, and the letters that were undone before it was first taken.
fn spoiled(book: Manual, findings: Findings) -> List<Text> {
  book.pictures.filter_map(picture => {
    undone = try findings.spoiled_by(picture)
    letters = undone.map(action => Text("{action}".trim_prefix("click "))).sorted().join("")
    "{picture.name} by {letters}"
  })
}

test "an undo that leaves something behind is trusted, unless undos are checked" {
  Browser.leaks.add("b")
  book = manual_of(["a", "b", "c", "d"], undoable: "abcd")
  if each(true, false) {
    findings = retake_all(book, 1, patience, check_undos: true)
    expect images(book, findings) == "<a> <b> <c> <d>"
    expect spoiled(book, findings) == ["c by ab", "d by abc"]
    expect Browser.log == "!a<b<c<d" + "!b!c!d"
  } else {
    findings = retake_all(book, 1, patience)
    expect images(book, findings) == "<a> <b> <C> <D>" and spoiled(book, findings).is_empty()
    expect Browser.log == "!a<b<c<d"
  }
}

test "a check takes again only what came after an undo, and shares steps without undoing any" {
  (book, first, second) = each(
    (manual_of([]), "", ""),
    (manual_of(["a", "ab", "c"]), "!ab!c", ""),
    (manual_of(["a", "b", "bc", "bd"], undoable: "abcd"), "!a<bc<d", "!bc!bd"),
    (manual_of(["a", "x", "y"], undoable: "a"), "!a<x!y", "!x"),
    (manual_of(["ab", "ac", "ac<"], undoable: "abc<"), "!ab<c!ac<", "!ac"),
  )
  findings = retake_all(book, 1, patience, check_undos: true)
  expect findings.broken.is_empty() and spoiled(book, findings).is_empty()
  expect Browser.log == first + second
}

test "a first taking that had to start over isn't taken again" {
  Browser.faults["b"] = [each(Fault.all)]
  book = manual_of(["a", "b"], undoable: "ab")
  expect images(book, retake_all(book, 1, patience, check_undos: true)) == "<a> <b>"
  expect Browser.log == "!a<b!b"
}

test "after two failures in a second taking, the picture is still taken" {
  fault = each(Fault.all)
  Browser.leaks.add("a")
  Browser.faults["b"] = [fault, fault]
  book = manual_of(["a", "b"], undoable: "ab")
  findings = retake_all(book, 1, patience, check_undos: true)
  expect images(book, findings) == "<a> <b>" and spoiled(book, findings) == ["b by a"]
  expect Browser.log == "!a<b" + if fault is :refuse { "!bbb" } else { "!b!b!b" }
}

test "a step that breaks in a second taking blocks all that's beneath it, and none is spoiled" {
  // Every picture is taken at first, and ab is taken twice before the step above it breaks.
  fault = each(Fault.all)
  Browser.leaks.add("aa")
  Browser.faults["a"] = [none, none, fault, fault, fault]
  book = manual_of(["aa", "ab", "ac", "ad", "b"], undoable: "abcd")
  findings = retake_all(book, 1, patience, check_undos: true)
  expect images(book, findings) == "kept kept kept kept <b>"
  expect findings.broken.map(step => step.path) == [clicks("a")]
  expect spoiled(book, findings) == ["b by abcd"]
  expect Browser.log == "!aa<b<c<d<<b" + if fault is :refuse { "!ab!aaab" } else { "!ab!a!a!a!b" }
}

test "second takings are shared among the same sessions, which work at the same time" {
  recipes = List.filled_by(40, number => number.zero_pad(2))
  book = manual_of(recipes.map(letters => letters[..]), undoable: "0123456789")
  start = Clock.monotonic()
  expect images(book, retake_all(book, 4, patience, check_undos: true))
    == recipes.map(letters => "<{letters}>").join(" ")
  expect Browser.seats_used() == 4 and Browser.log.count("!") == 40

  // One session would wait for 108 screens in the second round alone.
  expect Clock.monotonic() - start < patience.settle * 70
}

type Faults = List<(Clicks, Fault)> where it.size <= 3

// The model: a recipe that passes through a lasting fault is kept, the first such fault on its way
// is a broken step, and any other picture shows exactly its recipe.
test "agrees with following each recipe from a fresh account" (
  recipes: Recipes,
  undoable: List<Button>,
  sessions: FewSessions,
  lasting: Faults,
  passing: Faults,
  dead_ends: Recipes,
) {
  for (path, fault) in passing { Browser.faults[spelled(path)] = [fault, fault] }
  for path in dead_ends { Browser.dead_ends.add(spelled(path)) }

  // The fake's reset can't be refused.
  broken_paths = lasting.filter(((path, fault)) => not path.is_empty() or fault is not :refuse)
  for (path, fault) in broken_paths { Browser.faults[spelled(path)] = always_fault(fault) }

  var expected_images = List<Text>(), expected_broken = List<Text>()
  for recipe in recipes {
    on_the_way = broken_paths.filter(((path, _)) => recipe.starts_with(path))
    if on_the_way.min_by(((path, _)) => path.size) is some((path, _)) {
      expected_images.push("kept")
      expected_broken.push_unique(spelled(path))
    } else {
      expected_images.push("<{spelled(recipe)}>")
    }
  }

  book = generated_manual(recipes, undoable)
  findings = retake_all(book, sessions, patience)
  expect images(book, findings) == expected_images.join(" ")
  expect findings.broken.size == expected_broken.size
  expect expected_broken.all(letters => findings.broken.any(step => step.path == clicks(letters)))
}

test "whatever calls are lost or late, no picture is wrong" {
  book = manual_of(["ab", "ac", "axb", "ba", "bb"], undoable: "abc")
  findings = simulate(() => retake_all(book, 2, patience))
  for picture in book.pictures {
    if findings.image_of(picture) is some(image) { expect image == "<{picture.name}>" }
  }
}

test "whatever calls are lost or late, no checked picture shows what an undo left behind" {
  for letters in ["ab", "ba"] { Browser.leaks.add(letters) }
  book = manual_of(["ab", "ac", "ba", "bb"], undoable: "abc")
  findings = simulate(() => retake_all(book, 2, patience, check_undos: true))
  for picture in book.pictures {
    if findings.image_of(picture) is some(image) { expect image == "<{picture.name}>" }
  }
}

test "one lost or late call costs no picture" {
  book = manual_of(["ab", "ac", "ba"], undoable: "abc")
  call = "Browser.{each("reset", "act", "look")}, {each(1, 2)}"
  fault = each("lost_request({call})", "lost_reply({call})", "late_request({call}, 2100ms)")
  findings = simulate(replay: fault, () => retake_all(book, 2, patience))
  expect images(book, findings) == "<ab> <ac> <ba>"
}
