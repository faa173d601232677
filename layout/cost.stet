// How layouts of the same items are compared.

import ./puzzle { Spot, Wish }

// How much a menu's size counts against it. Less keeps directions better, on larger rings.
const size_weight = 0.5

// Weighs how far the labels have turned against the menu's size. The square roots make one long
// move cheaper than several short ones, so a ring will grow to leave more of its labels alone.
pub fn cost_of(wishes: [Wish], spots: [Spot], least_radius: F64) -> F64 {
  var total = 0.0, outermost = 0.0
  for i, spot in spots {
    // Items that share an angle, as a submenu's do, have no direction of their own to keep. They're
    // charged for the distance moved, or a larger ring would always suit them better.
    is_shared = wishes.count(other => other.angle == wishes[i].angle) > 1
    scale = if is_shared { spot.radius / least_radius } else { 1.0 }
    total += (wishes[i].drift(spot).to_radians() * scale).sqrt()
    outermost = max(outermost, spot.radius)
  }

  total + size_weight * (outermost / least_radius).sqrt()
}
