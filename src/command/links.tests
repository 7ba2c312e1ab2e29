// Symbolic and hard links in the folder of pictures.
import file_details
import io
import server/scenarios { main_host, read_file, run_command, start_command, wait, write_file }
import ../browser { Browser }
import ../main { command, picture, refusal }
import ./sample_apps { with_small_app }
import ./turns { start_waiting_run, waiting }

const is_a_link = "it's a symbolic link, which isn't followed"

fn make_link(at: Path, target: Path) {
  main_host().run_function(() => file_details.make_symlink(target, at) catch e { panic("{e}") })
}

fn link_target(at: Path) -> Text? {
  main_host().run_function(() => {
    target = file_details.link_target(at) catch _ { return none }
    target.into_text()
  })
}

test "a picture that's a link is refused, until it's renamed" with scenarios {
  target: Path = each("a.svg", "../outside.svg", "nothing.svg")
  with_small_app(() => {
    write_file("manual", "picture a\npicture h\n  click Absent")
    write_file("shots/a.svg", "old")
    write_file("outside.svg", "outside")
    make_link("shots/h.svg", target)
    expect run_command(command) == refusal("shots/h.svg: {is_a_link}")
    expect Browser.reset never called
    expect picture("a") == "old" and link_target("shots/h.svg") == target.display()

    main_host()
      .run_function(() => io.rename("shots/h.svg", "shots/old.svg") catch e { panic("{e}") })
    expect run_command(command).stdout.starts_with("new        a\nmissing    h\n")
    expect link_target("shots/old.svg") == target.display()
      and read_file("outside.svg") == "outside"
  })
}

test "a link is refused if the manual names it by the time that the run's turn comes"
    with scenarios {
  with_small_app(() => {
    second = start_waiting_run()
    make_link("shots/h.svg", "a.svg")
    write_file("manual", "picture a\npicture h")
    expect second.wait_for_exit(1m) == 2
    expect second.stderr() == "{waiting}retake: shots/h.svg: {is_a_link}\n"
  })
}

test "a name that's too long for the disk is unsaved, and hides no link after it" with scenarios {
  long = "x".repeat(252)
  with_small_app(() => {
    write_file("manual", "picture {long}\npicture a")
    result = run_command(command)
    expect result.exit_code == 3
    expect result.stdout.ends_with("1 new, 0 unchanged, 1 unsaved, 0 broken steps\n")

    write_file("manual", "picture {long}\npicture a\npicture h")
    make_link("shots/h.svg", "a.svg")
    expect run_command(command) == refusal("shots/h.svg: {is_a_link}")
  })
}

// What's in the place of a picture, or of a file that the manual doesn't name.
type Slot = Int where 0 <= it <= 4
type Entry = nothing | file | link_to(Slot) | link_outside | hard_link_to(Slot)
type LinkTime = before_the_start | while_waiting | after_its_turn_came

const slot_files: List<Path> = ["0.svg", "1.svg", "2.svg", "3.svg", "4.svg"]

fn slot_path(slot: Slot) -> Path { "shots/{slot}.svg" }

fn make_links(entries: [Entry; 5]) {
  for slot, entry in entries {
    match entry {
      :nothing | :file => {}
      :link_to(other) => make_link(slot_path(slot), slot_files[other])
      :link_outside => make_link(slot_path(slot), "../app")
      :hard_link_to(other) => if entries[other] is :file {
        main_host().run_function(() => {
          file_details.make_hard_link(slot_path(other), slot_path(slot)) catch e { panic("{e}") }
        })
      }
    }
  }
}

// What a reader of each file would see.
fn shown_in_slots() -> List<Text?> {
  main_host().run_function(() => {
    List.filled_by(5, slot => some(io.read_text(slot_path(slot))) catch _ { none })
  })
}

test "whatever is linked to what, and whenever, a run never changes what a kept picture shows" (
  entries: [Entry; 5],
  is_broken: [Bool; 4],
  link_time: LinkTime,
  is_folder_linked: Bool,
) with scenarios {
  named = [2, 0, 3, 1]
  folder = if is_folder_linked { "linked" } else { "shots" }
  with_small_app(() => {
    make_link("linked", "shots")
    for slot, entry in entries {
      if entry is :file { write_file("shots/{slot}.svg", "old {slot}") }
    }

    write_file("first", "picture first")
    _ = start_command("first app shots --settle 2s")
    wait(1s)

    blocks = named.map(slot => "picture {slot}\n" + if is_broken[slot] { "  back\n" } else { "" })
    write_file("manual", blocks.join(""))
    if link_time is :before_the_start { make_links(entries) }
    process = start_command("manual app {folder} --settle 2s")
    wait(500ms)
    if link_time is :after_its_turn_came { wait(1500ms) }
    if link_time is not :before_the_start { make_links(entries) }

    before = shown_in_slots()
    exit_code = process.wait_for_exit(1m)
    after = shown_in_slots()
    for slot in named {
      if process.stdout().contains("kept       {slot}\n") { expect after[slot] == before[slot] }
    }

    links = named.filter(slot => entries[slot] is :link_to(_) | :link_outside)
    if links.first() is some(first) and link_time is not :after_its_turn_came {
      expect exit_code == 2 and process.stdout() == "" and after == before
      expect process.stderr().lines()[1..] == ["retake: {folder}/{first}.svg: {is_a_link}"]
      return
    }

    for position, slot in named {
      expect process.stdout().lines()[position]
        == if links.has(slot) {
          "unsaved    {slot}: {folder}/{slot}.svg: {is_a_link}"
        } else if not is_broken[slot] {
          "new        {slot}"
        } else if before[slot] is none {
          "missing    {slot}"
        } else {
          "kept       {slot}"
        }
    }
  })
}
