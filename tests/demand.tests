// The turns that items get while their popularities change.

import carousel { Carousel }

// Returns how many of 5,000 turns go to c, whose popularity is set to some values before each.
fn turns_of_c(popularities: fn(Int) -> List<Int>) -> Int {
  var board = Carousel<Text>.new(), turns = 0
  for (name, popularity) in [("a", 100), ("b", 25), ("c", 1)] {
    board.add(name, "", 10, popularity)
  }

  for at in 0..5000 {
    for popularity in popularities(at) { board.set_popularity("c", popularity) }
    if board.next()?.name == "c" { turns += 1 }
  }

  turns
}

test "a popularity that stays the same earns its share" {
  expect turns_of_c(_ => [1]) == 313
  expect turns_of_c(_ => [2]) == 431
}

test "two popularities by turns earn the mean of their shares" {
  expect 355 <= turns_of_c(at => [1 + at % 2]) <= 395
}

test "a popularity that's set straight back earns nothing" {
  expect 298 <= turns_of_c(_ => [2, 1]) <= 328
}
