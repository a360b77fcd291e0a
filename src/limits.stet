// The units that the station works in, and the limits that an engineer sets for one kind of joint.
import json { Json }

pub type NewtonMeters = Decimal(2)
pub type Degrees = Decimal(2)

// These ranges are far beyond any wrench. They only keep the arithmetic from overflowing.
pub type Torque = NewtonMeters where -1_000_000 <= it <= 1_000_000
pub type Angle = Degrees where -100_000_000 <= it <= 100_000_000

pub type TorqueLimit = NewtonMeters where 0 <= it <= 1_000_000
pub type AngleLimit = Degrees where 0 <= it <= 100_000_000

// A tightening has two parts. In the rundown, the bolt turns freely. It seats when the torque first
// reaches `seat_torque`, and everything after that is the rise.
pub data Limits {
  seat_torque: TorqueLimit,
  target_torque: TorqueLimit,
  max_torque: TorqueLimit,

  min_rundown: AngleLimit,
  max_rundown: AngleLimit,
  // The most torque that the rundown may take, apart from its last `seating_angle`.
  max_drag: TorqueLimit,
  seating_angle: AngleLimit,

  min_rise: AngleLimit,
  max_rise: AngleLimit,
  // How far the torque may fall while the bolt is still turning.
  max_fall: TorqueLimit,
  // The least torque that each degree must add, over the last quarter of the rise.
  min_final_slope: TorqueLimit,

  // How far a second hit can turn a bolt that's already tight.
  rehit_angle: AngleLimit,
  // How far the wrench may spring back or coast as it lets go.
  play: AngleLimit,
  // The widest step between two samples. A fault could hide in a wider one.
  max_step: AngleLimit,
  // How far the wrench turns before the motor's kick has settled.
  start_angle: AngleLimit = 0,
}
  where 0 < seat_torque < target_torque <= max_torque,
    "needs 0 < seat_torque < target_torque <= max_torque",
    rehit_angle + play < min_rundown <= max_rundown,
    "needs rehit_angle + play < min_rundown <= max_rundown",
    play < min_rise <= max_rise, "needs play < min_rise <= max_rise",
    max_drag < seat_torque, "needs max_drag < seat_torque",
    seating_angle < min_rundown, "needs seating_angle < min_rundown",
    0 < max_step <= min_rise, "needs 0 < max_step <= min_rise",
    start_angle <= rehit_angle, "needs start_angle <= rehit_angle"

pub Limits is Json
