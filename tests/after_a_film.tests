// A long item leaves the others owed time. If it's then removed or cut short, nobody repays that.

import carousel { Carousel }
import random
import ./helpers { send }

// The news earns a turn in every 17 ticks.
fn longest_wait_for_news(board: Carousel<Text>) -> Int {
  board.expected_waits(1000).items["news"].longest
}

fn station_after_film(film_gap: Int? = none) -> Carousel<Text> {
  var board = Carousel<Text>.new()
  for name in ["trains", "weather"] { board.add(name, "", 10, popularity: 100) }
  board.add("film", "", 600, max_gap: film_gap)
  while send(edit board).name != "film" {}
  board
}

test "news that takes a film's place doesn't wait for the film's time to be repaid" {
  var board = station_after_film()
  expect board.remove("film")
  board.add("news", "", 10, popularity: 900)
  expect longest_wait_for_news(board) <= 5 * 17
}

test "news doesn't fall silent when the slot of a film that was cut short comes round" {
  var board = station_after_film(film_gap: 620)
  board.replace("film", "", 10)
  board.add("news", "", 10, popularity: 900)
  expect longest_wait_for_news(board) <= 5 * 17
}

test "a film's time isn't taken back twice when an item falls as it goes" {
  var board = Carousel<Text>.new()
  for name in ["ticker", "clock"] { board.add(name, "", 1, popularity: 10_000) }
  board.add("logo", "", 1)
  board.add("film", "", 1000)
  while send(edit board).name != "film" {}
  expect board.remove("film")
  board.set_popularity("ticker", 1)

  // The logo earns one tick in 102.
  expect board.expected_waits(1000).items["logo"].longest <= 110
}

test "pages keep their proportions while films are shown once and removed" (seed: Int) {
  var rng = random.new(seed), board = Carousel<Text>.new(), turns = Map<Text, Int>()
  times = 2 + rng.below(10)
  board.add("rare", "", 10)
  board.add("popular", "", 10, popularity: times * times)
  length = 10 + rng.below(1000)
  between = 1 + rng.below(4)
  for _ in 0..1000 {
    board.add("film", "", length, max_gap: 5000)
    expect send(edit board).name == "film" and board.remove("film")
    for _ in 0..between { turns.increment(send(edit board).name) }
  }

  expect (turns["rare"] - turns["popular"] / times).abs() <= 2
}

type Ending = removed | cut_short
type Event = film_ends | page_arrives | page_rises | notice_arrives | time_passes

fn happen(edit board: Carousel<Text>, event: Event, ending: Ending, edit rng: random.Rng) {
  match event {
    :film_ends => match ending {
      :removed => expect board.remove("film")
      :cut_short => board.replace("film", "", 1 + rng.below(10))
    }
    :page_arrives => board.add("page new", "", 10, 1 + rng.below(10_000))
    :page_rises => board.set_popularity("page 0", 100 + rng.below(10_000))
    // It's refused while the film is long. Otherwise it leaves scraps for the short film to fill.
    :notice_arrives => board.add("notice", "", 4, max_gap: 15 + rng.below(40)) catch _ {}
    :time_passes => for _ in 0..rng.below(4) { _ = send(edit board) }
  }
}

// The pages have one length, so the rule gives them turns in proportion to this.
fn rate(board: Carousel<Text>, page: Str) -> F64 {
  F64(board.popularity(page) else panic("it's there")).sqrt()
}

test "whatever happens after a film, no page misses more than a few of its turns" (
  seed: Int,
  ending: Ending,
  has_promise: Bool,
) {
  var rng = random.new(seed), board = Carousel<Text>.new()
  for at in 0..2 + rng.below(4) { board.add("page {at}", "", 10, 1 + rng.below(100)) }
  length = 100 + rng.below(3000)
  board.add("film", "", length, max_gap: if has_promise { some(length + 50) } else { none })
  while send(edit board).name != "film" {}

  var events = Event.all.map(event => event)
  rng.shuffle(edit events)
  for event in events { happen(edit board, event, ending, edit rng) }

  pages = board.names().filter(name => name.starts_with("page"))
  total_rate = pages.sum(page => rate(board, page))
  var turns_away = Map.of(pages, page => (page, 0))
  for _ in 0..1000 {
    sent = send(edit board).name
    if not turns_away.has(sent) { continue }
    for page, edit away in turns_away {
      away = if page == sent { 0 } else { away + 1 }

      // Each of the other pages can also be a few turns early.
      expect F64(away - 3 * pages.size) * rate(board, page) / total_rate <= 3.0
    }
  }
}
