import fewerpoints { Options, reduce }

data Reading { second: Int, celsius: F64?, label: Text }

fn time(reading: Reading) -> F64 { F64(reading.second) }
fn temperature(reading: Reading) -> F64 { reading.celsius else F64.nan() }

const readings: List<Reading> = [
  Reading { second: 0, celsius: 20.0, label: "first" },
  Reading { second: 1, celsius: 21.0, label: "dull" },
  Reading { second: 2, celsius: 35.0, label: "spike" },
  Reading { second: 3, celsius: 23.0, label: "dull" },
  Reading { second: 4, celsius: 22.0, label: "last" },
  Reading { second: 5, celsius: none, label: "missing" },
  Reading { second: 6, celsius: 19.0, label: "alone" },
  Reading { second: 60, celsius: 18.0, label: "after the gap" },
]

test "the caller's own items come back, in segments" {
  options = Options { from: 0.0, to: 60.0, budget: 6, max_gap: 5.0 }
  segments = reduce(readings, time, temperature, options)
  expect segments.map(segment => segment.map(reading => reading.label).join(", "))
    == ["first, spike, last", "alone", "after the gap"]
}

test "a refusal reaches the caller" {
  options = Options { from: 0.0, to: 60.0, budget: 5, max_gap: 5.0 }
  expect reduce(readings, time, temperature, options) fails :budget_too_small(6)
  expect reduce(readings.reversed(), time, temperature, options) fails :x_out_of_order(1)
  expect reduce(readings, _ => F64.nan(), temperature, options) fails :x_not_finite(0)
  expect reduce(readings, time, temperature, Options { ..options, to: -1.0 }) fails :bad_range
  expect reduce(readings, time, temperature, Options {
    ..options,
    max_gap: -1.0,
  }) fails :bad_max_gap
}

test "each coordinate is asked for once" {
  var x_calls = 0, y_calls = 0
  _ = reduce(
    readings,
    reading => {
      x_calls += 1
      time(reading)
    },
    reading => {
      y_calls += 1
      temperature(reading)
    },
    Options { from: 0.0, to: 60.0, budget: 6 },
  )

  expect x_calls == readings.size and y_calls == readings.size
}

test "items can borrow" {
  words: List<Str> = "a bb ccc dddd eeeee".words().list()
  options = Options { from: 0.0, to: 9.0, budget: 4 }
  expect reduce(words, word => F64(word.size), _ => 0.0, options) == [["a", "eeeee"]]
}
