// The lines of routines that the writer has to fix, because a step that was typed there is broken.
import ./findings { BrokenStep }
import ./manual { Picture, RoutineLine }

// `picture_count` is how many pictures got a broken step's failed action from the line.
pub data Fix { line: RoutineLine, picture_count: Int }

// They're in order of line number.
pub fn list(pictures: [Picture], broken: [BrokenStep]) -> List<Fix> {
  var counts = Map<RoutineLine, Int>()
  for picture in pictures {
    for line in failed_lines(picture, broken) { counts.increment(line) }
  }

  counts.map((line, picture_count) => Fix { line, picture_count }).sorted_by(fix => fix.line.number)
}

// A picture can be beneath several broken steps, if one broke after another further down.
fn failed_lines(picture: Picture, broken: [BrokenStep]) -> Set<RoutineLine> {
  var lines = Set<RoutineLine>()
  if picture.typed_on.is_empty() { return lines }

  for step in broken {
    if step.blocks(picture) and picture.typed_on.get(step.path.size - 1) is some(line) {
      lines.add(line)
    }
  }

  lines
}
