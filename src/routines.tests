import ./manual { mistake_in }

// Each picture's recipe, as the report would show it.
fn recipes_of(text: Str) -> List<Text> {
  manual.parse(text).pictures.map(picture => picture.recipe.map(action => "{action}").join(" > "))
}

test "a `do` stands for its routine's lines, wherever in the manual those are" {
  expect recipes_of("""
    routine save
      click Save
    picture save
      click A
      do twice
      click B
      back
      do nothing
      do save
    routine twice
      do save

      # A comment doesn't end a routine.
      fill Name = Ada
      do save
    routine nothing
    picture plain
      click A
    """)
    == [
      "click A > click Save > fill Name = Ada > click Save > click B > back > click Save",
      "click A",
    ]
}

test "values are trimmed, and passed on by the parameters' names" {
  expect recipes_of(`
    routine write : field|text
      fill {field} = {text}
    routine swap: text | field
      click Tab {text}
      do write: {text} | <{field}>: {field}
    picture a
      do swap :  Full name |Ada:1
    `)
    == ["click Tab Full name > fill Full name = <Ada:1>: Ada:1"]
}

test "a value is only ever text, and so are a picture's own braces" {
  book = manual.parse(`
    routine write: field | text
      fill {field} = {text}
    routine pass: field | text
      do write: {field} | {text}
    picture a
      do pass: a = {text} | # {field} -> b
      click {field} | c
    `)
  expect book.pictures[0].recipe == [:fill(`a = {text}`, `# {field} -> b`), :click(`{field} | c`)]
}

test "a routine declares its undos for each use that a picture makes of it, and for no other" {
  book = manual.parse(`
    routine type: field | text
      undo fill {field} = {text} -> fill {field} =
    routine unused
      undo click A -> click Close
      do type: Unused | 1
    routine open: label
      click {label}
      undo click {label} -> back
      click OK
    picture a
      do open: A
      do open: B -> C
      do open: A
      do type: x = y | z -> back
    undo click A -> back
    `)
  expect book.pictures[0].recipe.size == 6
  expect book.undos == Map.of_pairs([
    (Action.click("A"), Action.back),
    (:click("B -> C"), :back),
    (:fill("x = y", "z -> back"), :fill("x = y", "")),
  ])
}

test "two different undos for one action are refused, wherever the other is declared" {
  dialog = `
    routine dialog: label | close
      click {label}
      undo click {label} -> click {close}
    picture a
      do dialog: Help | Close
    `
  other = each("picture b\n  do dialog: Help | Cancel", "undo click Help -> back")
  expect mistake_in("{dialog}\n{other}") == (3, Problem.different_undo)
  expect mistake_in("{other}\n{dialog}") == (3 + other.lines().size, Problem.different_undo)
}

// Where a picture's last action was typed, if this is its last line.
fn typed_on(line: Str) -> Text {
  routines = `
    routine open: label
      click {label}
    routine tab: n
      click Tab {n}
    routine write: field | text
      fill {field} = {text}
    routine name: text
      fill Name = {text}
    routine search: text
      do write: Search | {text}
    routine pass: label
      do open: {label}
    routine pass-twice: label
      do pass: {label}{label}
    routine workspace
      do pass: Workspace
    routine leave
      back
    `
  picture = manual.parse("{routines}\npicture a\n  back\n  do leave\n  {line}").pictures[0]
  place = picture.typed_on.get(2) else return "the picture"
  "{place.number} in {place.routine}"
}

test typed_on {
  "click A"          => "the picture"
  "do open: A"       => "the picture"
  "do pass: A"       => "the picture"
  "do write: A | B"  => "the picture"
  "do tab: 2"        => "4 in tab"
  "do name: Ada"     => "8 in name"
  "do search: bills" => "10 in search"
  "do pass-twice: A" => "14 in pass-twice"
  "do workspace"     => "16 in workspace"
  "do leave"         => "18 in leave"
}

test mistake_in {
  "routine"                                         => (1, :bad_routine)
  "routine Save"                                    => (1, :bad_routine)
  "routine a\nroutine a"                            => (2, :repeated_routine)
  "routine a\n  clack A"                            => (2, :unknown_instruction)
  "routine a\nundo click A -> back\n  back"         => (3, :stray_action)
  "routine a\ndo a"                                 => (2, :unknown_line)
  "  do a\nroutine a"                               => (1, :stray_action)
  "routine a\nundo click A -> do a"                 => (2, :unknown_action)
  "picture a\n  do"                                 => (2, :unknown_routine)
  "picture a\n  do a"                               => (2, :unknown_routine)
  "routine a\n  back\n  do b"                       => (3, :unknown_routine)
  "picture home\nroutine again\n  click More\n  do again" => (4, :circular_routine)
  "routine a:"                                      => (1, :bad_routine)
  "routine a: x |"                                  => (1, :bad_routine)
  "routine a: X"                                    => (1, :bad_routine)
  "routine a: x y"                                  => (1, :bad_routine)
  "routine a: x | y | x"                            => (1, :repeated_parameter)
  "routine a: a"                                    => none
  "routine a\npicture p\n  do a:"                   => (3, :empty_value)
  "routine a: x | y\nroutine b\n  do a: 1 | "       => (3, :empty_value)
  "routine a\npicture p\n  do a: 1"                 => (3, :wrong_value_count)
  "routine a: x\npicture p\n  do a"                 => (3, :wrong_value_count)
  "routine a: x\nroutine b\n  do a: 1 | 2"          => (3, :wrong_value_count)
  "routine a: x\n  click \{y}"                      => (2, :unknown_parameter)
  "routine a: x\n  fill \{y} = 1"                   => (2, :unknown_parameter)
  "routine a: x\n  fill A = \{y}"                   => (2, :unknown_parameter)
  "routine a: x\nroutine b\n  do a: \{x}"           => (3, :unknown_parameter)
  "routine a\nroutine b: x\n  do \{x}"              => (3, :unknown_routine)
  "routine a\n  undo click A"                       => (2, :bad_undo)
  "routine a\n  undo do a -> back"                  => (2, :unknown_action)
  "routine a\n  undo back -> do a"                  => (2, :unknown_action)
  "routine a\n  undo click \{x} -> back"            => (2, :unknown_parameter)
  "routine a\n  undo back -> click \{x}"            => (2, :unknown_parameter)
  "picture a\n  undo click A -> back"               => (2, :unknown_instruction)
  "routine a\npicture a\n  do a\n  undo back -> back" => (4, :unknown_instruction)
  "routine a\nundo back -> back\nundo back -> back" => (3, :repeated_undo)
}

test "a circle of routines is refused at one of its own lines" {
  text =
    "routine a\n  do b\nroutine b\n  do e\n  do c\nroutine c\n  do d\nroutine d\n  do b\nroutine e"
  expect mistake_in(text) is some((5 | 7 | 9, :circular_routine))
}

test "the pictures may take 100,000 lines of routines, counting `do`, `undo` and each use" {
  routines = """
    routine two
      back
      undo click A -> back
    routine one
      back
    routine hundred
      back
    """
    + "\n  do two".repeat(33)

  // A picture's own lines don't count.
  most = routines + "\npicture a\n  back" + "\n  do hundred".repeat(1000) + "\npicture b\n  back"
  expect manual.parse(most).pictures.map(picture => picture.recipe.size) == [34_001, 1]
  expect mistake_in("{most}\n  do one\n  do one") == (most.lines().size + 1, Problem.too_many_lines)
}

// Routine N does the one before it twice, and the first is empty.
fn doubling(levels: Size) -> Text {
  "routine r0\n" + List.filled_by(levels, n => "routine r{n + 1}\n  do r{n}\n  do r{n}\n").join("")
}

test "routines that double seventy times are refused, unless no picture uses them" {
  expect mistake_in(doubling(70) + "picture home\n  do r70") == (213, Problem.too_many_lines)
  expect mistake_in(doubling(70) + "picture home\n  do r15") is none
}

test "a value may have 1,000 bytes, once it's filled in" {
  routines = `
    routine show: text
      fill {text}{text} = {text}{text}
    routine ignore: text
    routine double: text
      do show: {text}
      do ignore: {text}é{text}
    `
  with_lines =
    "{routines}\nroutine unused\n  do show: {"x".repeat(1001)}\npicture a\n  do double: x"
  expect mistake_in("{with_lines}\n  do show:  {"é".repeat(500)} ") is none
  expect mistake_in("{with_lines}\n  do show: x{"é".repeat(500)}") == (11, Problem.long_value)
  expect mistake_in("{with_lines}\n  do double: {"x".repeat(499)}") is none
  expect mistake_in("{with_lines}\n  do double: {"x".repeat(500)}") == (6, Problem.long_value)
}

test "a value that doubles seventy times is refused where it passes the limit" {
  text = List.filled_by(70, n => "routine r{n}: v\n  do r{n + 1}: \{v}\{v}\n").join("")
  expect mistake_in(text + "routine r70: v\npicture a\n  do r0: x") == (20, Problem.long_value)
}
