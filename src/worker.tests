import ./browser { Browser }
import ./fake_browser { FakeBrowser, Fault, always_fault, patience }
import ./samples { clicks, manual_of }

with Browser = FakeBrowser.new()

// Each picture's image, or "kept".
fn images(book: Manual, findings: Findings) -> Text {
  book.pictures.map(picture => findings.image_of(picture) else "kept").join(" ")
}

test "a session undoes its way from one branch to the next" {
  book = manual_of(["abc", "d", "abd", "", "abd"], undoable: "abcd")
  expect images(book, retake_all(book, patience)) == "<abc> <d> <abd> <> <abd>"
  expect Browser.log == "!abc<d<<<d"
}

test "a session starts over if any action in its way has no undo" {
  book = manual_of(["axb", "ayb"], undoable: "ab")
  expect images(book, retake_all(book, patience)) == "<axb> <ayb>"
  expect Browser.log == "!axb!ayb"
}

test "after two failures, a session is rebuilt and the picture is still taken" {
  fault = each(Fault.all)
  Browser.faults["ac"] = [fault, fault]
  book = manual_of(["ab", "acd"], undoable: "abcd")
  findings = retake_all(book, patience)
  expect images(book, findings) == "<ab> <acd>" and findings.broken.is_empty()
  expect Browser.log == "!ab<c!ac!acd"
}

test "a broken step is tried three times, listed once, and blocks only what's beneath it" {
  Browser.faults["ab"] = always_fault(each(Fault.all))
  book = manual_of(["a", "ab", "abc", "abd", "ac", "b"], undoable: "abcd")
  findings = retake_all(book, patience)
  expect images(book, findings) == "<a> kept kept kept <ac> <b>"
  expect findings.broken.map(step => step.path) == [clicks("ab")]
  expect Browser.log == "!ab!ab!ab!ac<<b"
}

test "failures of different steps don't add up" {
  Browser.faults["a"] = [Fault.hang, Fault.hang]
  Browser.faults["ab"] = [Fault.crash, Fault.crash]
  book = manual_of(["ab"])
  expect images(book, retake_all(book, patience)) == "<ab>"
}

test "a step that breaks later blocks even the pictures that were taken beneath it" {
  Browser.faults["a"] = [none, Fault.refuse, Fault.refuse, Fault.refuse]
  book = manual_of(["ab", "ac", "d"])
  expect images(book, retake_all(book, patience)) == "kept kept <d>"
}

test "without a fresh account, every picture is kept" {
  Browser.faults[""] = always_fault(:hang)
  book = manual_of(["", "a", "b"])
  findings = retake_all(book, patience)
  expect images(book, findings) == "kept kept kept"
  expect findings.broken == [BrokenStep { path: [], trouble: :timed_out }]
}

test "an undo that doesn't work spoils no picture, and isn't used again" {
  Browser.dead_ends.add("ab")
  book = manual_of(["ab", "acb", "ad"], undoable: "abcd")
  findings = retake_all(book, patience)
  expect images(book, findings) == "<ab> <acb> <ad>" and findings.broken.is_empty()
  expect findings.failed_undos
    == [FailedUndo { action: :click("b"), by: :back, trouble: :not_restored }]
  expect Browser.log == "!ab<!acb!ad"
}
