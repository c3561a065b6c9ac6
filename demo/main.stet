// Prints an SVG that draws a million temperature readings, 800 pixels wide, once in each mode.
import fewerpoints { Mode, Options }
import markup
import math { tau }
import random

const seconds = 1_000_000
const width = 800

data Reading { second: Int, celsius: F64 }

// A daily cycle with noise, two spikes that last a second each, and two interruptions.
fn readings() -> List<Reading> {
  var rng = random.new(1), drift = 0.0
  var all = List.filled_by(seconds, second => {
    drift = 0.9999 * drift + 0.05 * (rng.float() - 0.5)
    daily = 6.0 * (tau * F64(second) / 86_400.0).sin()
    Reading { second, celsius: 18.0 + daily + drift + rng.float() }
  })

  all[200_000].celsius = 38.0
  all[870_000].celsius = 1.0
  for edit reading in all[700_000..720_000] { reading.celsius = F64.nan() }  // The sensor failed.
  all.remove_range(400_000, 470_000)                                         // The power was off.
  all
}

fn pixel(reading: Reading) -> Text {
  x = F64(reading.second) * F64(width) / F64(seconds)
  "{x.to_fixed(1)} {(200.0 - 4.5 * reading.celsius).to_fixed(1)}"
}

fn chart(all: [Reading], mode: Mode, top: Int) -> Html {
  options = Options {
    from: 0.0,
    to: F64(seconds),
    budget: width * mode.points_per_bucket,
    mode,
    max_gap: 60.0,
  }

  segments = fewerpoints.reduce(all, r => F64(r.second), r => r.celsius, options)

  // With round caps, "h0" makes a segment of one item show as a dot.
  path = segments.map(segment => "M{segment.map(pixel).join("L")}h0").join("")
  kept = segments.sum(segment => segment.size)
  """
    <g transform="translate(0 {top})">
      <text x="8" y="18">{mode.name}: {kept} of {all.size} readings, in {segments.size} segments</text>
      <path d="{path}" fill="none" stroke="steelblue" stroke-linecap="round" stroke-linejoin="round"/>
    </g>
    """
}

fn main() {
  all = readings()
  svg: Html = """
    <svg xmlns="http://www.w3.org/2000/svg" width="{width}" height="420" font-family="sans-serif" font-size="13">
      <rect width="100%" height="100%" fill="white"/>
      {chart(all, :extremes, 0)}
      {chart(all, :triangles, 210)}
    </svg>
    """

  Console.print(svg.text())
}
