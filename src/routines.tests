import ./manual

// Each picture's recipe, as the report would show it.
fn recipes_of(text: Str) -> List<Text> {
  manual.parse(text).pictures.map(picture => picture.recipe.map(action => "{action}").join(" > "))
}

fn mistake_in(text: Str) -> (Int, Problem)? {
  _ = manual.parse(text) catch mistake { return (mistake.line_number, mistake.problem) }
  none
}

test "a `do` stands for its routine's lines, wherever in the manual those are" {
  expect recipes_of("""
    routine save
      click Save
    picture save
      click A
      do twice
      click B
      back
      do nothing
      do save
    routine twice
      do save

      # A comment doesn't end a routine.
      fill Name = Ada
      do save
    routine nothing
    picture plain
      click A
    """)
    == [
      "click A > click Save > fill Name = Ada > click Save > click B > back > click Save",
      "click A",
    ]
}

test "values are trimmed, and passed on by the parameters' names" {
  expect recipes_of(`
    routine write : field|text
      fill {field} = {text}
    routine swap: text | field
      click Tab {text}
      do write: {text} | <{field}>: {field}
    picture a
      do swap :  Full name |Ada:1
    `)
    == ["click Tab Full name > fill Full name = <Ada:1>: Ada:1"]
}

test "a value is only ever text, and so are a picture's own braces" {
  book = manual.parse(`
    routine write: field | text
      fill {field} = {text}
    routine pass: field | text
      do write: {field} | {text}
    picture a
      do pass: a = {text} | # {field} -> b
      click {field} | c
    `)
  expect book.pictures[0].recipe == [:fill(`a = {text}`, `# {field} -> b`), :click(`{field} | c`)]
}

test "a routine declares its undos for each use that a picture makes of it, and for no other" {
  book = manual.parse(`
    routine type: field | text
      undo fill {field} = {text} -> fill {field} =
    routine unused
      undo click A -> click Close
      do type: Unused | 1
    routine open: label
      click {label}
      undo click {label} -> back
      click OK
    picture a
      do open: A
      do open: B -> C
      do open: A
      do type: x = y | z -> back
    undo click A -> back
    `)
  expect book.pictures[0].recipe.size == 6
  expect book.undos == Map.of_pairs([
    (Action.click("A"), Action.back),
    (:click("B -> C"), :back),
    (:fill("x = y", "z -> back"), :fill("x = y", "")),
  ])
}

test "two different undos for one action are refused, wherever the other is declared" {
  dialog = `
    routine dialog: label | close
      click {label}
      undo click {label} -> click {close}
    picture a
      do dialog: Help | Close
    `
  other = each("picture b\n  do dialog: Help | Cancel", "undo click Help -> back")
  expect mistake_in("{dialog}\n{other}") == (3, Problem.different_undo)
  expect mistake_in("{other}\n{dialog}") == (3 + other.lines().size, Problem.different_undo)
}

test mistake_in {
  "routine"                                         => (1, :bad_routine)
  "routine Save"                                    => (1, :bad_routine)
  "routine a\nroutine a"                            => (2, :repeated_routine)
  "routine a\n  clack A"                            => (2, :unknown_action)
  "routine a\nundo click A -> back\n  back"         => (3, :stray_action)
  "routine a\ndo a"                                 => (2, :unknown_line)
  "  do a\nroutine a"                               => (1, :stray_action)
  "routine a\nundo click A -> do a"                 => (2, :unknown_action)
  "picture a\n  do"                                 => (2, :unknown_routine)
  "picture a\n  do a"                               => (2, :unknown_routine)
  "routine a\n  back\n  do b"                       => (3, :unknown_routine)
  "picture home\nroutine again\n  click More\n  do again" => (4, :circular_routine)
  "routine a:"                                      => (1, :bad_routine)
  "routine a: x |"                                  => (1, :bad_routine)
  "routine a: X"                                    => (1, :bad_routine)
  "routine a: x y"                                  => (1, :bad_routine)
  "routine a: x | y | x"                            => (1, :repeated_parameter)
  "routine a: a"                                    => none
  "routine a\npicture p\n  do a:"                   => (3, :empty_value)
  "routine a: x | y\nroutine b\n  do a: 1 | "       => (3, :empty_value)
  "routine a\npicture p\n  do a: 1"                 => (3, :wrong_value_count)
  "routine a: x\npicture p\n  do a"                 => (3, :wrong_value_count)
  "routine a: x\nroutine b\n  do a: 1 | 2"          => (3, :wrong_value_count)
  "routine a: x\n  click \{y}"                      => (2, :unknown_parameter)
  "routine a: x\n  fill \{y} = 1"                   => (2, :unknown_parameter)
  "routine a: x\n  fill A = \{y}"                   => (2, :unknown_parameter)
  "routine a: x\nroutine b\n  do a: \{x}"           => (3, :unknown_parameter)
  "routine a\nroutine b: x\n  do \{x}"              => (3, :unknown_routine)
  "routine a\n  undo click A"                       => (2, :bad_undo)
  "routine a\n  undo do a -> back"                  => (2, :unknown_action)
  "routine a\n  undo back -> do a"                  => (2, :unknown_action)
  "routine a\n  undo click \{x} -> back"            => (2, :unknown_parameter)
  "routine a\n  undo back -> click \{x}"            => (2, :unknown_parameter)
  "picture a\n  undo click A -> back"               => (2, :unknown_action)
  "routine a\npicture a\n  do a\n  undo back -> back" => (4, :unknown_action)
  "routine a\nundo back -> back\nundo back -> back" => (3, :repeated_undo)
}

test "a circle of routines is refused at one of its own lines" {
  text =
    "routine a\n  do b\nroutine b\n  do e\n  do c\nroutine c\n  do d\nroutine d\n  do b\nroutine e"
  expect mistake_in(text) is some((5 | 7 | 9, :circular_routine))
}
