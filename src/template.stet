// A label, field, text or value in a routine, where `{parameter}` stands for a value.
import ./manual { Problem, RoutineLine, is_name }

// A parameter goes by its position in the routine's first line.
type Piece = plain(Text) | parameter(Size)

pub type Template { pieces: List<Piece> }

// `typed_on` is none if it was typed on a picture's own line.
pub data Value { text: Text, typed_on: RoutineLine? }

pub fn Template.parse(text: Str, parameters: Map<Text, Size>) -> Template {
  var pieces = List<Piece>(), plain = ""
  for index, part in text.split('{').list() {
    if index == 0 {
      plain.add(part)
    } else if part.cut('}') is (name, some(rest)) and is_name(name) {
      position = parameters.get(name) else fail Problem.unknown_parameter
      if not plain.is_empty() { pieces.push(:plain(plain)) }
      pieces.push(:parameter(position))
      plain = rest
    } else {
      plain.add("\{{part}")
    }
  }

  if not plain.is_empty() { pieces.push(:plain(plain)) }
  Template { pieces }
}

// A Value as claims see it, with no limit on its size.
pub spec data MeantValue { text: [u8], typed_on: RoutineLine? }

pub spec fn Value.meant(self) -> MeantValue {
  MeantValue { text: @text.bytes, typed_on: @typed_on }
}

// Each parameter stands for its value. The whole was typed on its own line, unless it's nothing but
// one parameter.
pub spec fn Template.meaning(self, values: [MeantValue], here: RoutineLine) -> MeantValue {
  MeantValue {
    text: @pieces.flat_map(piece => piece.meaning(values)),
    typed_on: if @pieces is [:parameter(position)] and position < values.size {
      values[position].typed_on
    } else {
      here
    },
  }
}

spec fn Piece.meaning(self, values: [MeantValue]) -> [u8] {
  match self {
    :plain(plain) => plain.bytes
    :parameter(position) => if position < values.size { values[position].text } else { [] }
  }
}

// A value goes in as it is, and is never read again for braces.
pub fn Template.fill_in(self, values: [Value], line: RoutineLine) -> Value {
  spec meant = values.map(value => value.meant())
  claim result.meant() == @meaning(meant, line)

  if @pieces is [:parameter(position)] { return values[position] }

  var text = ""
  for piece in @pieces {
    match piece {
      :plain(plain) => text.add(plain)
      :parameter(position) => text.add(values[position].text)
    }
  }

  Value { text, typed_on: line }
}

// Returns the size that `fill_in` would give it, for values of these sizes.
pub fn Template.size(self, value_sizes: [Int]) -> Int {
  @pieces.sum(piece => match piece {
    :plain(plain) => plain.size
    :parameter(position) => value_sizes[position]
  })
}
