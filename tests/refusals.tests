// The item that's named when a promise would crowd one out.

import carousel { Carousel }
import ./windows { play, starts }

fn add_alert(edit board: Carousel<Text>) { board.add("alert", "", 20, max_gap: 30) }

test "a refusal names the film that's in the way, and not the logo" {
  var board = Carousel<Text>.new()
  board.add("safety", "", 5, max_gap: 100)
  is_logo_first = each(true, false)
  if is_logo_first { board.add("logo", "", 10) }
  board.add("film", "", 50, from: 1000, until: 2000)
  if not is_logo_first { board.add("logo", "", 10) }
  expect add_alert(edit board) fails :crowds_out("film")

  var without_logo = copy board
  expect without_logo.remove("logo")
  expect add_alert(edit without_logo) fails :crowds_out("film")

  expect board.remove("film")
  add_alert(edit board)
  logos = starts(play(edit board, 3000), "logo")
  for from in 0..3000 by 300 { expect logos.any(start => from <= start < from + 300) }
}
