// A label, field, text or value in a routine, where `{parameter}` stands for a value.
import ./manual { Problem, RoutineLine, is_name }

// A parameter goes by its position in the routine's first line.
type Piece = plain(Text) | parameter(Size)

pub type Template { pieces: List<Piece> }

// `typed_on` is none if it was typed on a picture's own line.
pub data Value { text: Text, typed_on: RoutineLine? }

pub fn Template.parse(text: Str, parameters: Map<Text, Size>) -> Template {
  var pieces = List<Piece>(), plain = ""
  for index, part in text.split('{').list() {
    if index == 0 {
      plain.add(part)
    } else if part.cut('}') is (name, some(rest)) and is_name(name) {
      position = parameters.get(name) else fail Problem.unknown_parameter
      if not plain.is_empty() { pieces.push(:plain(plain)) }
      pieces.push(:parameter(position))
      plain = rest
    } else {
      plain.add("\{{part}")
    }
  }

  if not plain.is_empty() { pieces.push(:plain(plain)) }
  Template { pieces }
}

// A value goes in as it is, and is never read again for braces. The result was typed on the
// template's own line, unless it's nothing but one value.
pub fn Template.fill_in(self, values: [Value], line: RoutineLine) -> Value {
  if @pieces is [:parameter(position)] { return values[position] }

  var text = ""
  for piece in @pieces {
    match piece {
      :plain(plain) => text.add(plain)
      :parameter(position) => text.add(values[position].text)
    }
  }

  Value { text, typed_on: line }
}

// Returns the size that `fill_in` would give it, for values of these sizes.
pub fn Template.size(self, value_sizes: [Int]) -> Int {
  @pieces.sum(piece => match piece {
    :plain(plain) => plain.size
    :parameter(position) => value_sizes[position]
  })
}
