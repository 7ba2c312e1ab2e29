// A manual lists its pictures, each with a recipe, and says which actions can be undone.
//
//     undo click Settings -> back
//
//     routine settings: page
//       click Settings
//       click {page}
//       undo click {page} -> back
//
//     picture profile
//       do settings: Profile
//       fill Name = Ada
import ./routines { Routines }

pub type Action = click(label: Text) | fill(field: Text, value: Text) | back

pub Action is Shown {
  fn text(self) -> Text {
    match self {
      :click(label) => "click {label}"
      :fill(field, value) => if value.is_empty() {
        "fill {field} ="
      } else {
        "fill {field} = {value}"
      }
      :back => "back"
    }
  }
}

pub data RoutineLine { number: Int, routine: Text }

// The recipe is the actions that lead to the picture's screen from a fresh account. `typed_on` goes
// by position in the recipe, and leaves out the actions that were typed on the picture's own lines.
pub data Picture { name: Text, recipe: List<Action>, typed_on: Map<Int, RoutineLine> = Map() }

// For each action that can be undone, the action that undoes it.
pub type Undos = Map<Action, Action>

pub data Manual { pictures: List<Picture> = [], undos: Undos = Map() }

pub table Problem     | message: Str {
  unknown_line        | "expected 'picture NAME', 'routine NAME', 'undo ACTION -> ACTION', or an indented action or 'do'"
  unknown_instruction | "expected 'click LABEL', 'fill FIELD = TEXT', 'back' or 'do NAME'"
  unknown_action      | "expected 'click LABEL', 'fill FIELD = TEXT' or 'back'"
  stray_action        | "an indented action or 'do' has to follow a 'picture' or 'routine' line"
  bad_name            | "a picture's name is made of a to z, 0 to 9, - and _"
  repeated_name       | "another picture has this name"
  bad_undo            | "expected 'undo ACTION -> ACTION', with one arrow"
  repeated_undo       | "this action has an undo already"
  bad_routine         | "expected 'routine NAME: PARAMETER | PARAMETER', with names of a to z, 0 to 9, - and _"
  repeated_routine    | "another routine has this name"
  unknown_routine     | "no routine has this name"
  circular_routine    | "this makes a routine use itself"
  repeated_parameter  | "two of this routine's parameters have one name"
  unknown_parameter   | "a name in braces has to be one of this routine's parameters"
  empty_value         | "a value can't be empty"
  wrong_value_count   | "expected one value for each of the routine's parameters"
  different_undo      | "this action has a different undo already"
  too_many_lines      | "writing out the pictures would take more than 100,000 lines of routines"
  long_value          | "a value would be longer than 1,000 bytes"
}

pub data Mistake { line_number: Int, problem: Problem }

// What follows a `do`.
pub data Call { name: Text, values: List<Text> }

// What an indented line says.
pub type Instruction = act(Action) | call(Call) | undo(action: Action, by: Action)
pub data DraftLine { number: Int, instruction: Instruction }

// A routine as it was typed, with the position of each parameter.
pub data Draft { parameters: Map<Text, Size>, lines: List<DraftLine> = [] }

// A picture's `do`, which comes after `position` of that picture's own actions.
pub data Use { picture: Size, position: Size, line_number: Int, call: Call }

// What an indented line is added to: nothing, or the latest picture or routine.
type Block = nothing | picture | routine

// What has been read so far. Until the uses are written out, a recipe has just the picture's own
// actions.
type Reader {
  manual: Manual = Manual {},
  picture_names: Set<Text> = Set(),
  drafts: Map<Text, Draft> = Map(),
  uses: List<Use> = [],
  block: Block = :nothing,
}
  claim has_distinct_names(@manual.pictures)
  claim every picture in @manual.pictures { @picture_names.has(picture.name) }

pub fn parse(text: Str) -> Manual {
  // Images and files go by name, so no two pictures may share one.
  claim if succeeds { has_distinct_names(result.pictures) }

  var reader = Reader {}
  plain = with_lf_ends(text.trim_prefix("\u{feff}"))
  for index, line in plain.lines() {
    if line.is_blank() or line.trim_start().starts_with("#") { continue }
    line_number = index + 1
    reader.read(line, line_number) catch problem { fail Mistake { line_number, problem } }
  }

  // A routine may come after its uses, so those are only written out now.
  var manual = take reader.manual
  manual.write_out(reader.uses, Routines.new(reader.drafts))
  manual
}

// A lone CR ends a line too, which `lines` doesn't know.
fn with_lf_ends(text: Str) -> Text { text.replace("\r\n", "\n").replace("\r", "\n") }

fn Reader.read(edit self, line: Str, line_number: Int) {
  if line.starts_with(" ") or line.starts_with("\t") {
    return @add_instruction(parse_instruction(line, @block is :routine), line_number)
  }

  match first_word(line) {
    ("picture", name) => @start_picture(name)
    ("routine", heading) => @start_routine(heading)
    ("undo", pair) => @add_undo(pair)
    else => fail Problem.unknown_line
  }
}

fn Reader.start_picture(edit self, name: Str) {
  if not is_name(name) { fail Problem.bad_name }
  if not @picture_names.add(name) { fail Problem.repeated_name }
  @manual.pictures.push(Picture { name, recipe: [] })
  @block = :picture
}

fn Reader.start_routine(edit self, heading: Str) {
  (name, names) = name_and_list(heading)
  if not is_name(name) { fail Problem.bad_routine }
  draft = Draft { parameters: parameter_positions(names) }
  if @drafts.has(name) { fail Problem.repeated_routine }
  @drafts[name] = draft
  @block = :routine
}

fn Reader.add_undo(edit self, pair: Str) {
  (action, by) = parse_undo(pair)
  if @manual.undos.has(action) { fail Problem.repeated_undo }
  @manual.undos[action] = by
  @block = :nothing
}

fn Reader.add_instruction(edit self, take instruction: Instruction, line_number: Int) {
  match @block {
    :nothing => fail Problem.stray_action
    :routine =>
      @drafts.value_at(@drafts.size - 1).lines.push(DraftLine { number: line_number, instruction })
    :picture => {
      picture = @manual.pictures.size - 1
      edit recipe = @manual.pictures[picture].recipe
      match take instruction {
        :act(action) => recipe.push(action)
        :call(call) => @uses.push(Use { picture, position: recipe.size, line_number, call })
        :undo(_, _) => panic("an indented undo is only read in a routine")
      }
    }
  }
}

fn Manual.write_out(edit self, uses: [Use], routines: Routines) {
  claim @pictures.size == old @pictures.size
  claim every index, picture in old @pictures { @pictures[index].name == picture.name }

  routines.check_limits(uses)
  for its_uses in uses.chunks_by(use => use.picture) {
    @pictures[its_uses[0].picture].write_out(its_uses, routines, edit @undos)
  }
}

// Puts the actions of each use in their place among the picture's own, and declares its undos.
fn Picture.write_out(edit self, uses: [Use], routines: Routines, edit undos: Undos) {
  claim @name == old @name

  // The actions that come after each use are taken out, and go back in once it's written out.
  var later = List<List<Action>>()
  for use in reverse uses { later.push(@recipe.split_off(use.position)) }

  for use in uses {
    for line in take routines.write_out(use) {
      match take line {
        :act(action, typed_on) => @add(action, typed_on)
        :undo(action, by, line_number) => declare_undo(edit undos, action, by, line_number)
      }
    }

    @recipe.append(later.pop() else panic("each use has a list"))
  }
}

fn Picture.add(edit self, take action: Action, typed_on: RoutineLine?) {
  if typed_on is some(line) { @typed_on[@recipe.size] = line }
  @recipe.push(action)
}

fn declare_undo(edit undos: Undos, action: Action, by: Action, line_number: Int) {
  claim fails == ((old undos).get(action) is some(known) and known != by)
  claim if succeeds { undos.get(action) == by }

  // A routine never changes an undo that's been declared, or adds any but its own.
  claim every other, known in old undos { undos.get(other) == known }
  claim every other, _ in undos { other == action or (old undos).has(other) }

  if undos.get_or_insert(action, by) != by {
    fail Mistake { line_number, problem: :different_undo }
  }
}

spec fn has_distinct_names(pictures: [Picture]) -> Bool {
  every later in 0..pictures.size {
    every earlier in 0..later { pictures[earlier].name != pictures[later].name }
  }
}

fn parameter_positions(names: [Text]) -> Map<Text, Size> {
  var positions = Map<Text, Size>()
  for position, name in names {
    if not is_name(name) { fail Problem.bad_routine }
    if positions.has(name) { fail Problem.repeated_parameter }
    positions[name] = position
  }

  positions
}

fn parse_instruction(line: Str, is_in_routine: Bool) -> Instruction {
  match first_word(line) {
    ("do", call) => :call(parse_call(call))
    ("undo", pair) if is_in_routine => {
      (action, by) = parse_undo(pair)
      :undo(action, by)
    }
    (word, rest) => :act(action_of(word, rest) else fail Problem.unknown_instruction)
  }
}

fn parse_undo(pair: Str) -> (Action, Action) {
  (action, some(by)) = pair.cut_text("->") else fail Problem.bad_undo
  if by.contains("->") { fail Problem.bad_undo }
  (parse_action(action), parse_action(by))
}

fn parse_call(text: Str) -> Call {
  (name, values) = name_and_list(text)
  if values.any(value => value.is_empty()) { fail Problem.empty_value }
  Call { name, values }
}

// Reads one side of an undo, which can't be a `do`.
fn parse_action(text: Str) -> Action {
  (word, rest) = first_word(text)
  action_of(word, rest) else fail Problem.unknown_action
}

// It reads most lines of a manual, where a call for each has a measurable cost.
inline fn action_of(word: Str, operands: Str) -> Action? {
  match (word, operands) {
    ("back", "") => :back
    ("click", label) if not label.is_empty() => :click(label)
    ("fill", rest) if rest.cut('=') is (field, some(value)) and not field.is_blank() =>
      :fill(field.trim(), value.trim())
    else => none
  }
}

// Returns the first word and the rest, both trimmed.
fn first_word(text: Str) -> (Str, Str) {
  (word, rest) = text.trim().cut(' ')
  (word, (rest else "").trim())
}

// Reads `NAME` or `NAME: ITEM | ITEM`, and trims each part.
fn name_and_list(text: Str) -> (Str, List<Text>) {
  (name, some(items)) = text.cut(':') else return (text, [])
  (name.trim(), items.split('|').map(item => Text(item.trim())))
}

// A name becomes a file's, so it has no capitals: on some disks, Home and home are the same file.
pub fn is_name(name: Str) -> Bool {
  not name.is_empty() and name.bytes.all(byte => byte is 'a'..='z' | '0'..='9' | '-' | '_')
}
