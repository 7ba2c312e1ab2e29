// A label, field, text or value in a routine, where `{parameter}` stands for a value.
import ./manual { Problem, is_name }

// A parameter goes by its position in the routine's first line.
type Piece = plain(Text) | parameter(Size)

pub type Template { pieces: List<Piece> }

pub fn Template.parse(text: Str, parameters: Map<Text, Size>) -> Template {
  var pieces = List<Piece>(), plain = ""
  for index, part in text.split('{').list() {
    if index == 0 {
      plain.add(part)
    } else if part.cut('}') is (name, some(rest)) and is_name(name) {
      position = parameters.get(name) else fail Problem.unknown_parameter
      if not plain.is_empty() { pieces.push(:plain(plain)) }
      pieces.push(:parameter(position))
      plain = rest
    } else {
      plain.add("\{{part}")
    }
  }

  if not plain.is_empty() { pieces.push(:plain(plain)) }
  Template { pieces }
}

// A value goes in as it is, and is never read again for braces.
pub fn Template.fill_in(self, values: [Text]) -> Text {
  var text = ""
  for piece in @pieces {
    match piece {
      :plain(plain) => text.add(plain)
      :parameter(position) => text.add(values[position])
    }
  }

  text
}

// Returns the size that `fill_in` would give it, for values of these sizes.
pub fn Template.size(self, value_sizes: [Int]) -> Int {
  @pieces.sum(piece => match piece {
    :plain(plain) => plain.size
    :parameter(position) => value_sizes[position]
  })
}
