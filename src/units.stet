// The quantities that a planner writes, which are exact to two decimal places.

pub type Tons = Decimal(2)
pub type TonsPerHour = Decimal(2)
pub type Minutes = Decimal(2)
pub type Degrees = Decimal(2)  // Any scale will do, if the whole job uses the same one.

// The simulation's unit of time. Each job chooses a tick that makes all of its times whole.
pub type Ticks = Int

pub const minutes_per_day = 24 * 60

// Minutes since midnight.
pub type TimeOfDay = Int where 0 <= it < minutes_per_day
