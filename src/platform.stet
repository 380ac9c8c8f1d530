// The platform's geometry and limits, and the leg lengths that a pose needs.
import ./input { Positive }
import ./pose { Point, Pose }

pub const leg_count = 6

// Legs count from 0 here, and from 1 in all that a user reads.
pub type LegIndex = Int where 0 <= it < leg_count
pub type Lengths = [F64; leg_count]

// These are in millimeters and seconds. A length is from the center of one joint to the other's.
pub data Limits { min_length: F64, max_length: F64, max_speed: F64, max_acceleration: F64 }

// The base joint is in the floor's frame, and the cabin joint is measured from the pivot.
pub data Leg { base: Point, cabin: Point, limits: Limits }

// The pivot is the point that the cabin tilts about, in the floor's frame, at neutral.
pub data Platform { tick_hz: Positive, pivot: Point, legs: [Leg; leg_count] }

pub fn per_leg<T>(f: fn(LegIndex) -> T) -> [T; leg_count] { [f(0), f(1), f(2), f(3), f(4), f(5)] }

pub fn Platform.lengths(self, pose: Pose) -> Lengths {
  placement = pose.placement()
  per_leg(leg => (@pivot + placement.move(@legs[leg].cabin) - @legs[leg].base).length())
}
