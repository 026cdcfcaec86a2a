const sale = Window { from: 100, until: 135 }

expect sale.holds(100, 35) and not sale.holds(99, 2) and not sale.holds(126, 10)
expect sale.has_time_for(35, now: 0) and not sale.has_time_for(35, now: 101)
expect sale.limit_start(120, 10) == 120 and sale.limit_start(130, 10) == 125
expect sale.overlaps(all_time) and sale.overlaps(Window { from: 134 })
expect not sale.overlaps(Window { from: 135 }) and not sale.overlaps(Window { from: 0, until: 100 })
expect not Window { from: 1, until: Int.min_value() }.has_time_for(1, now: 0)
expect not Window { from: Int.max_value() - 1, until: Int.max_value() }.has_time_for(2, now: 0)

test "a window reaches along a chain of overlaps, in any order" {
  others = [
    Window { from: 140, until: 200 },
    Window { from: 130, until: 150 },
    Window { from: 200 },
  ]
  expect sale.reach(others) == Window { from: 100, until: 200 }
  expect sale.reach(others, margin: 1) == Window { from: 100 }
}
