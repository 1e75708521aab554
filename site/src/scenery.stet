// The winter night behind the choir, which turns to dawn when the ice thaws.
import random

data Speck { x: Int, y: Int, size: F64, seconds: F64 }

// The positions are percentages, and come from a seed so that the sky is always the same.
fn scatter(count: Size, seed: Int) -> List<Speck> {
  var rng = random.new(seed)
  List.filled_by(count, _ => Speck {
    x: rng.below(100),
    y: rng.below(70),
    size: 0.5 + rng.float(),
    seconds: 16.0 + 14.0 * rng.float(),
  })
}

const stars = scatter(70, 1)
const flakes = scatter(22, 2)

// Each is where the trunk meets the ground, and a scale.
const far_pines = [
  (150, 152, 0.6), (190, 150, 0.45), (1010, 150, 0.45), (1045, 143, 0.6),
  (1290, 128, 0.5), (1330, 132, 0.7),
]

const near_pines = [
  (30, 222, 1.7), (95, 220, 1.15), (1385, 215, 1.2), (1450, 212, 1.8), (1520, 214, 1.3),
]

pub view Scenery(is_dawn: Bool) {
  <div class="scenery" class.dawn={is_dawn} aria-hidden="true">
    <div class="aurora"></div>
    <svg class="stars">
      for i, star in stars key i { <circle cx="{star.x}%" cy="{star.y}%" r={star.size}/> }
    </svg>
    <div class="sunrise"></div>
    <svg class="land" viewBox="0 0 1560 280" preserveAspectRatio="xMidYMax slice">
      <path class="far" d="M 0 160 Q 160 125 380 165 T 820 170 T 1200 125 T 1560 160 V 280 H 0 Z"/>
      for i, (x, y, scale) in far_pines key i { <Pine x={x} y={y} scale={scale}/> }
      <path class="near" d="M 0 215 Q 240 195 520 232 T 1100 228 T 1560 205 V 280 H 0 Z"/>
      for i, (x, y, scale) in near_pines key i { <Pine x={x} y={y} scale={scale}/> }
    </svg>
    for i, flake in flakes key i {
      <span
        class="flake"
        style.left="{flake.x}%"
        style.scale={flake.size}
        style.animation-duration="{flake.seconds}s"
        style.animation-delay="{-flake.y}s"
      ></span>
    }
  </div>
}

view Pine(x: Int, y: Int, scale: F64) {
  <path
    class="pine"
    transform="translate({x} {y}) scale({scale})"
    d="M 0 -100 L 16 -68 H 9 L 25 -38 H 15 L 33 -6 H 4 V 4 H -4 V -6 H -33 L -15 -38 H -25 L -9 -68 H -16 Z"
  />
}
