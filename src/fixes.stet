// The lines of routines that the writer has to fix, because a step that was typed there is broken.
import ./findings { BrokenStep }
import ./manual { Picture, RoutineLine }

// `picture_count` is how many pictures got a broken step's failed action from the line.
pub data Fix { line: RoutineLine, picture_count: Int }

// The picture is beneath a broken step whose failed action it got from this line.
spec fn fails_at(picture: Picture, broken: [BrokenStep], line: RoutineLine) -> Bool {
  any step in broken {
    picture.recipe.starts_with(step.path) and picture.typed_on.get(step.path.size - 1) == line
  }
}

pub fn list(pictures: [Picture], broken: [BrokenStep]) -> List<Fix> {
  // Each line is one where a failed action was typed, and counts each such picture once.
  claim every fix in result {
    fix.picture_count > 0
      and fix.picture_count == pictures.count(picture => fails_at(picture, broken, fix.line))
  }

  // No such line is missed, or listed twice.
  claim every line: RoutineLine {
    if pictures.any(picture => fails_at(picture, broken, line)) {
      result.count(fix => fix.line == line) == 1
    }
  }

  claim every index in 1..result.size { result[index - 1].line.number <= result[index].line.number }

  counts = count_pictures(pictures, broken)
  fixes = counts.map((line, picture_count) => Fix { line, picture_count })
  prove every line, _ in counts { fixes.count(fix => fix.line == line) == 1 }
  fixes.sorted_by(fix => fix.line.number)
}

fn count_pictures(pictures: [Picture], broken: [BrokenStep]) -> Map<RoutineLine, Int> {
  claim every _, count in result { count > 0 }
  claim every line: RoutineLine {
    (result.get(line) else 0) == pictures.count(picture => fails_at(picture, broken, line))
  }

  var counts = Map<RoutineLine, Int>()
  for index, picture in pictures {
    invariant every _, count in counts { count > 0 }
    invariant every line: RoutineLine {
      (counts.get(line) else 0)
        == pictures[..index].count(earlier => fails_at(earlier, broken, line))
    }

    spec before = counts
    lines = failed_lines(picture, broken)
    for line in lines {
      invariant every _, count in counts { count > 0 }
      invariant every other: RoutineLine {
        (counts.get(other) else 0)
          == (before.get(other) else 0)
            + if lines.has(other) and not _rest.has(other) { 1 } else { 0 }
      }

      counts.increment(line)
    }
  }

  counts
}

// A picture can be beneath several broken steps, if one broke after another further down.
fn failed_lines(picture: Picture, broken: [BrokenStep]) -> Set<RoutineLine> {
  claim every line: RoutineLine { result.has(line) == fails_at(picture, broken, line) }

  var lines = Set<RoutineLine>()
  if picture.typed_on.is_empty() { return lines }

  for step in broken {
    if step.blocks(picture) and picture.typed_on.get(step.path.size - 1) is some(line) {
      lines.add(line)
    }
  }

  lines
}
