// Divides a tour among sessions. Each works through a stretch of it, and one that has run out
// takes over part of the longest, so a slow branch doesn't leave the others idle.
import ./manual { Picture }

// The positions in the tour that a session has yet to start.
data Stretch { start: Size, end: Size }

fn Stretch.size(self) -> Int { @end - @start }

spec fn Stretch.has(self, position: Int) -> Bool { @start <= position < @end }

pub type Shares {
  shared_steps: List<Int>,   // how many actions each recipe has in common with the one before it
  stretches: List<Stretch>,  // one for each seat
}
  claim every stretch in @stretches { stretch.start <= stretch.end <= @shared_steps.size }
  // No picture is in two sessions' stretches.
  claim every seat, stretch in @stretches {
    every other_seat, other in @stretches {
      if seat != other_seat { stretch.end <= other.start or other.end <= stretch.start }
    }
  }

pub spec fn Shares.is_waiting(self, position: Int) -> Bool {
  any stretch in @stretches { stretch.has(position) }
}

// The first seat starts with the whole tour.
pub fn Shares.new(tour: [Picture], seats: Size) -> Shares {
  require seats > 0
  claim every position: Int { result.is_waiting(position) == (0 <= position < tour.size) }

  shared_steps = List.filled_by(tour.size, position => {
    if position == 0 { return 0 }
    tour[position].recipe.common_prefix(tour[position - 1].recipe).size
  })

  var stretches = List.filled(seats, Stretch { start: 0, end: 0 })
  stretches[0].end = tour.size
  Shares { shared_steps, stretches }
}

// Returns the position of the seat's next picture, or none if its session can stop.
pub fn Shares.next(edit self, seat: Size) -> Int? {
  // Only a waiting picture is handed out, and it's the only one that stops waiting.
  claim if result is some(position) { (old self).is_waiting(position) }
  claim every position: Int {
    @is_waiting(position) == ((old self).is_waiting(position) and result != position)
  }

  // No session stops with pictures left in its stretch.
  claim if result is none { @stretches[seat].size() == 0 }

  if @stretches[seat].size() == 0 { @take_over(seat) }
  if @stretches[seat].size() == 0 { return none }

  position = @stretches[seat].start
  @stretches[seat].start += 1
  position
}

fn Shares.take_over(edit self, seat: Size) {
  require @stretches[seat].size() == 0
  claim every position: Int { @is_waiting(position) == (old self).is_waiting(position) }

  busiest = @stretches.find_max_by(stretch => stretch.size()) else panic("this seat is one")
  longest = @stretches[busiest]

  // A last picture is left to the session that's near it already.
  if longest.size() < 2 { return }

  cut = best_cut(@shared_steps, longest)
  @stretches[busiest].end = cut
  @stretches[seat] = Stretch { start: cut, end: longest.end }
}

// Within the middle half of a stretch, finds the fork that's nearest the root of the tree, since
// both sessions have to do the steps above it. A tie goes to the more even split.
fn best_cut(shared_steps: [Int], stretch: Stretch) -> Size {
  require stretch.size() >= 2
  claim stretch.start < result < stretch.end

  margin = max(stretch.size() / 4, 1)
  middle = stretch.start + stretch.size() / 2
  var best = middle
  for cut in stretch.start + margin..=stretch.end - margin {
    if (shared_steps[cut], (cut - middle).abs()) < (shared_steps[best], (best - middle).abs()) {
      best = cut
    }
  }

  best
}
