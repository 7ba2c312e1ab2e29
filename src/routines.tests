import ./manual

// Each picture's recipe, as the report would show it.
fn recipes_of(text: Str) -> List<Text> {
  manual.parse(text).pictures.map(picture => picture.recipe.map(action => "{action}").join(" > "))
}

fn mistake_in(text: Str) -> (Int, Problem)? {
  _ = manual.parse(text) catch mistake { return (mistake.line_number, mistake.problem) }
  none
}

test "a `do` stands for its routine's lines, wherever in the manual those are" {
  expect recipes_of("""
    routine save
      click Save
    picture save
      click A
      do twice
      click B
      back
      do nothing
      do save
    routine twice
      do save

      # A comment doesn't end a routine.
      fill Name = Ada
      do save
    routine nothing
    picture plain
      click A
    """)
    == [
      "click A > click Save > fill Name = Ada > click Save > click B > back > click Save",
      "click A",
    ]
}

test mistake_in {
  "routine"                                 => (1, :bad_routine_name)
  "routine Save"                            => (1, :bad_routine_name)
  "routine a\nroutine a"                    => (2, :repeated_routine)
  "routine a\n  clack A"                    => (2, :unknown_action)
  "routine a\nundo click A -> back\n  back" => (3, :stray_action)
  "routine a\ndo a"                         => (2, :unknown_line)
  "  do a\nroutine a"                       => (1, :stray_action)
  "routine a\nundo click A -> do a"         => (2, :unknown_action)
  "picture a\n  do"                         => (2, :unknown_routine)
  "picture a\n  do a"                       => (2, :unknown_routine)
  "routine a\n  back\n  do b"               => (3, :unknown_routine)
  "picture home\nroutine again\n  click More\n  do again" => (4, :circular_routine)
}

test "a circle of routines is refused at one of its own lines" {
  text =
    "routine a\n  do b\nroutine b\n  do e\n  do c\nroutine c\n  do d\nroutine d\n  do b\nroutine e"
  expect mistake_in(text) is some((5 | 7 | 9, :circular_routine))
}
