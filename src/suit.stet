// The suit's battery. Every amount is a percentage of a full charge.
import ./terrain { Height }

pub const full_charge = 100
pub type Charge = Int where 0 <= it <= full_charge

// At this charge or less, she is warned.
pub const low_charge = 30

// What one turn gives in sunlight, and what the heaters take in shadow.
pub const solar_gain = 5
pub const heater_cost = 2

pub const step_cost = 2
pub const meters_climbed_per_percent = 50

// What a turn's work takes from the battery.
pub type Effort = Int where 0 <= it <= full_charge

// This is high enough that a straight dash into a crater often fails, and the forecast matters.
pub const drilling_effort = 22

pub fn walking_effort(from: Height, to: Height) -> Effort {
  step_cost + max(to - from, 0) / meters_climbed_per_percent
}

// The charge after a turn that ends in sunlight or in shadow. At 0 she needs a rescue.
pub fn after_turn(charge: Charge, effort: Effort, is_sunlit: Bool) -> Charge {
  claim if not is_sunlit { result < charge or result == 0 }
  claim if is_sunlit and effort == 0 { result > charge or result == full_charge }

  light = if is_sunlit { solar_gain } else { -heater_cost }
  (charge - effort + light).clamp(0, full_charge)
}

expect walking_effort(900, 100) == 2 and walking_effort(100, 149) == 2
expect walking_effort(100, 350) == 7
expect after_turn(50, 2, true) == 53 and after_turn(50, 2, false) == 46
expect after_turn(98, 0, true) == 100 and after_turn(3, 2, false) == 0
