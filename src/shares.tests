import ./samples { Recipes, generated_manual, manual_of }

type Seat = Int where 0 <= it < 3

test "an idle session takes over whole branches" {
  tour = manual_of(["a", "ab", "abc", "b", "ba", "bb", "bba", "bbb"]).pictures
  var shares = Shares.new(tour, 2)
  expect shares.next(1) == 3
  expect [0, 0, 0].map(seat => shares.next(seat)) == [some(0), some(1), some(2)]

  // Now the first session has run out, and takes over the branch "bb".
  expect shares.next(0) == 5
  expect shares.next(1) == 4
}

test "a fork near the end of a stretch isn't worth splitting at" {
  tour = manual_of(["aa", "ab", "ac", "ad", "ae", "af", "ag", "b"]).pictures
  var shares = Shares.new(tour, 2)
  expect shares.next(1) == 4
}

test "in whatever order sessions ask, each picture is handed out once" (
  recipes: Recipes,
  turns: List<Seat>,
) {
  var shares = Shares.new(generated_manual(recipes, []).pictures, 3)
  var handed_out = turns.filter_map(seat => shares.next(seat))
  for seat in 0..3 {
    while shares.next(seat) is some(position) { handed_out.push(position) }
  }

  expect handed_out.sorted() == List.filled_by(recipes.size, position => position)
}
