// A manual lists its pictures, each with a recipe, and says which actions can be undone.
//
//     undo click Settings -> back
//
//     picture profile
//       click Settings
//       fill Name = Ada

pub type Action = click(label: Text) | fill(field: Text, value: Text) | back

pub Action is Shown {
  fn text(self) -> Text {
    match self {
      :click(label) => "click {label}"
      :fill(field, value) => if value.is_empty() {
        "fill {field} ="
      } else {
        "fill {field} = {value}"
      }
      :back => "back"
    }
  }
}

// The recipe is the actions that lead to the picture's screen from a fresh account.
pub data Picture { name: Text, recipe: List<Action> }

// For each action that can be undone, the action that undoes it.
pub type Undos = Map<Action, Action>

pub data Manual { pictures: List<Picture> = [], undos: Undos = Map() }

pub table Problem | message: Str {
  unknown_line    | "expected 'picture NAME', 'undo ACTION -> ACTION' or an indented action"
  unknown_action  | "expected 'click LABEL', 'fill FIELD = TEXT' or 'back'"
  stray_action    | "an indented action has to follow a 'picture' line"
  bad_name        | "a picture's name is made of a to z, 0 to 9, - and _"
  repeated_name   | "another picture has this name"
  bad_undo        | "expected 'undo ACTION -> ACTION', with one arrow"
  repeated_undo   | "this action has an undo already"
}

pub data Mistake { line_number: Int, problem: Problem }

type Line = picture(name: Text) | step(Action) | undo(action: Action, by: Action)

pub fn parse(text: Str) -> Manual {
  // Images and files go by name, so no two pictures may share one.
  claim if succeeds { has_distinct_names(result.pictures) }

  var manual = Manual {}, names = Set<Text>(), is_in_recipe = false
  for index, line in text.trim_prefix("\u{feff}").lines() {
    if line.is_blank() or line.trim_start().starts_with("#") { continue }
    {
      match parse_line(line) {
        :picture(name) => {
          if not names.add(name) { fail Problem.repeated_name }
          manual.pictures.push(Picture { name, recipe: [] })
          is_in_recipe = true
        }
        :step(action) => {
          if not is_in_recipe { fail Problem.stray_action }
          manual.pictures[manual.pictures.size - 1].recipe.push(action)
        }
        :undo(action, by) => {
          if manual.undos.has(action) { fail Problem.repeated_undo }
          manual.undos[action] = by
          is_in_recipe = false
        }
      }
    } catch problem {
      fail Mistake { line_number: index + 1, problem }
    }
  }

  manual
}

spec fn has_distinct_names(pictures: [Picture]) -> Bool {
  every later in 0..pictures.size {
    every earlier in 0..later { pictures[earlier].name != pictures[later].name }
  }
}

fn parse_line(line: Str) -> Line {
  if line.starts_with(" ") or line.starts_with("\t") { return :step(parse_action(line)) }

  match first_word(line) {
    ("picture", name) => if is_name(name) { :picture(name) } else { fail Problem.bad_name }
    ("undo", pair) => {
      (action, some(by)) = pair.cut_text("->") else fail Problem.bad_undo
      if by.contains("->") { fail Problem.bad_undo }
      :undo(parse_action(action), parse_action(by))
    }
    else => fail Problem.unknown_line
  }
}

fn parse_action(text: Str) -> Action {
  match first_word(text) {
    ("back", "") => :back
    ("click", label) if not label.is_empty() => :click(label)
    ("fill", rest) if rest.cut('=') is (field, some(value)) and not field.is_blank() =>
      :fill(field.trim(), value.trim())
    else => fail Problem.unknown_action
  }
}

// Returns the first word and the rest, both trimmed.
fn first_word(text: Str) -> (Str, Str) {
  (word, rest) = text.trim().cut(' ')
  (word, (rest else "").trim())
}

// A name becomes a file's, so it has no capitals: on some disks, Home and home are the same file.
fn is_name(name: Str) -> Bool {
  not name.is_empty() and name.bytes.all(byte => byte is 'a'..='z' | '0'..='9' | '-' | '_')
}
