test "a manual has pictures, recipes, undos and comments" {
  manual = parse("""
    # The settings chapter
    undo click Settings -> back
    undo fill Name = Ada -> fill Name =

    picture home
    picture profile_2
      click Settings

      # The label has a space in it.
      click Edit profile
      fill Name =  a = b
      back
    """)
  expect manual.pictures == [
    Picture { name: "home", recipe: [] },
    Picture {
      name: "profile_2",
      recipe: [:click("Settings"), :click("Edit profile"), :fill("Name", "a = b"), :back],
    },
  ]
  expect manual.undos.size == 2
  expect manual.undos.get(:click("Settings")) == Action.back
  expect manual.undos.get(:fill("Name", "Ada")) == Action.fill("Name", "")
}

test "a byte-order mark, tabs and CR LF are accepted" {
  expect parse("\u{feff}picture a\r\n\tback\r\n").pictures
    == [Picture { name: "a", recipe: [:back] }]
}

type Outcome = parsed(Manual) | refused(Mistake)

fn outcome_of(text: Str) -> Outcome {
  :parsed(parse(text)) catch mistake { :refused(mistake) }
}

pub fn mistake_in(text: Str) -> (Int, Problem)? {
  :refused(mistake) = outcome_of(text) else return none
  (mistake.line_number, mistake.problem)
}

test mistake_in {
  ""                                        => none
  "click Settings"                          => (1, :unknown_line)
  "picture a\n  clack Settings"             => (2, :unknown_instruction)
  "picture a\n  click"                      => (2, :unknown_instruction)
  "picture a\n  fill Name"                  => (2, :unknown_instruction)
  "picture a\n  fill = Ada"                 => (2, :unknown_instruction)
  "picture a\n  back twice"                 => (2, :unknown_instruction)
  "  back"                                  => (1, :stray_action)
  "picture a\nundo click A -> back\n  back" => (3, :stray_action)
  "picture"                                 => (1, :bad_name)
  "picture Home"                            => (1, :bad_name)
  "picture a.b"                             => (1, :bad_name)
  "picture ../home"                         => (1, :bad_name)
  "picture a\n\npicture a"                  => (3, :repeated_name)
  "undo click A -> clack B"                 => (1, :unknown_action)
  "undo click A"                            => (1, :bad_undo)
  "undo click A -> B -> back"               => (1, :bad_undo)
  "undo click A -> back\nundo click A -> click Close" => (2, :repeated_undo)
}

test "an action is shown as it's written" {
  text = each("click Save all", "fill Name = Ada", "fill Name =", "back")
  expect "{parse_action(text)}" == text
}

table LineEnd | text: Str {
  lf          | "\n"
  cr          | "\r"
  cr_lf       | "\r\n"
}

table Sample | text: Str {
  empty      | ""
  blank      | " "
  comment    | "# A comment"
  remark     | "  # An indented one"
  picture    | "picture b"
  routine    | "routine s"
  undo       | "undo click A -> back"
  click      | "  click A"
  fill       | "  fill Name ="
  call       | "  do r"
  nonsense   | "nonsense"
}

// The last two lines show in the result if all went well, with the number of the routine's line.
test "a manual means the same whichever line ends it has" (
  drawn: List<(Sample, LineEnd)>,
  last_end: LineEnd?,
) {
  var mixed = "picture a\r\n  do r\n", plain = "picture a\n  do r\n"
  for (line, end) in drawn {
    // A CR that's followed at once by an LF is one line end, and not two.
    is_joined = mixed.ends_with("\r") and line is :empty and end is :lf
    mixed += line.text + end.text
    if not is_joined { plain += line.text + "\n" }
  }

  expect outcome_of("{mixed}routine r\n  back{last_end?.text else ""}")
    == outcome_of("{plain}routine r\n  back")
}
