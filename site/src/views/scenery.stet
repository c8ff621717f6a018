// The clearing that the stags are in. Its colors are in style.css, and change with the season.
import random

const edge = 30_000

// A row of firs, as one jagged line from edge to edge.
fn treeline(seed: Int, ground: Int, height: Int) -> Text {
  var rng = random.new(seed), path = "M {-edge} {edge}", x = -edge
  while x < edge {
    // The trees are lower in the middle, to leave the sky clear behind the antlers.
    tall = height * rng.between(60, 100) / 100 * (3000 + min(x.abs(), 7000)) / 10_000
    wide = 150 + tall / 6
    for (across, up) in [
      (0, 0), (5, 3), (3, 3), (8, 6), (6, 6), (10, 10), (14, 6), (12, 6), (17, 3), (15, 3), (20, 0),
    ] {
      path.add(" L {x + wide * across / 10} {ground - tall * up / 10}")
    }

    x += 2 * wide
  }

  path + " L {edge} {edge} Z"
}

const far_trees = treeline(1, 3000, 3400)
const near_trees = treeline(2, 4100, 3600)

// Each star is a line of no length, with round ends.
fn starfield() -> Text {
  var rng = random.new(3), path = ""
  for _ in 0..260 {
    (x, y) = (rng.between(-13_000, 13_000), rng.between(-12_000, 0))
    if x * x + y * y > 4900 * 4900 { path.add("M {x} {y} h 0 ") }
  }

  path
}

const stars = starfield()

pub view Scenery() {
  <defs>
    <linearGradient id="sky" gradientUnits="userSpaceOnUse" x1="0" y1="-5000" x2="0" y2="3200">
      <stop class="zenith" offset="0"/>
      <stop class="dusk" offset="0.62"/>
      <stop class="horizon" offset="1"/>
    </linearGradient>
    <linearGradient id="mist" gradientUnits="userSpaceOnUse" x1="0" y1="4200" x2="0" y2="6800">
      <stop class="ground" offset="0" stop-opacity="0"/>
      <stop class="ground" offset="1"/>
    </linearGradient>
  </defs>
  <rect x={-edge} y={-edge} width={2 * edge} height={2 * edge} fill="url(#sky)"/>
  <path class="stars" d={stars}/>
  <circle class="halo" cy="-300" r="4500"/>
  <circle class="halo" cy="-300" r="3900"/>
  <path class="far-trees" d={far_trees}/>
  <path class="near-trees" d={near_trees}/>
}

// This goes in front of the stags' bodies, which fade into it.
pub view Mist() {
  <rect x={-edge} y="4200" width={2 * edge} height={edge} fill="url(#mist)"/>
}
