// A ferry terminal's screen, where a tick is a second. It prints what would be shown, without
// waiting for it.

import carousel { Carousel }

fn show_until(edit screen: Carousel<Text>, second: Int) {
  while screen.now() < second {
    page = screen.next() else return
    Console.print("{"{page.start}".pad_start(4)}s  {page.content.value}")
  }
}

fn print_waits(screen: Carousel<Text>) {
  waits = screen.expected_waits(horizon: 3600)
  Console.print("Over the next hour, the mean wait is {waits.mean.to_fixed(1)}s.")
  for name, wait in waits.items {
    Console.print("  {name}: {wait.mean.to_fixed(1)}s on average, and {wait.longest}s at most")
  }
}

fn main() {
  var screen = Carousel<Text>.new()
  screen.add("safety", "Life jackets are under the seats", length: 5, max_gap: 60)
  screen.add("sailings", "Next sailing 14:30", length: 10, popularity: 900)
  screen.add("weather", "Wind force 4", length: 5, popularity: 100)
  screen.add("cafe", "Soup of the day: leek", length: 15, popularity: 50)
  show_until(edit screen, 60)

  Console.print("The wind rises.")
  screen.replace("sailings", "Next sailing 14:50 (delayed)", length: 10)
  screen.add("gale", "Gale warning: stay off the pier", length: 5, max_gap: 35)
  screen.add("film", "Visit the islands", length: 40, max_gap: 300) catch refusal {
    Console.print("The film is refused: {refusal}.")
  }

  show_until(edit screen, 130)
  print_waits(screen)
}
