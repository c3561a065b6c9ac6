test "a million readings fit the budget in three segments, and both spikes are drawn" {
  set_time_limit(120s)
  all = readings()
  mode = each(Mode.all)
  drawn = chart(all, mode, 0).text()
  expect drawn.count("M") == 3
  expect 700 < 3 + drawn.count("L") <= if mode == :extremes { 3200 } else { 800 }
  expect drawn.contains("L160.0 29.0L") and drawn.contains("L696.0 195.5L")
}
