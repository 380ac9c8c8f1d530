// Reads the JSON file that describes a platform.
import json { Json }
import vectors { vec3 }
import ./input { Mistake, Number, Positive }
import ./motion
import ./platform { Leg, Limits, Platform, leg_count, per_leg }
import ./pose { Point }

type Coordinates = [Number; 3]

data PlatformFile is Json {
  tick_hz: Positive,
  pivot_mm: Coordinates,
  limits: SharedLimits,
  legs: [LegEntry; leg_count],
}

data SharedLimits is Json {
  min_length_mm: Positive,
  max_length_mm: Positive,
  max_speed_mm_s: Positive,
  max_acceleration_mm_s2: Positive,
}

data LegEntry is Json {
  base_mm: Coordinates,
  cabin_mm: Coordinates,
  limits: OwnLimits = OwnLimits {},
}

// Each of these that's given replaces the shared one, for one leg.
data OwnLimits is Json {
  min_length_mm: Positive? = none,
  max_length_mm: Positive? = none,
  max_speed_mm_s: Positive? = none,
  max_acceleration_mm_s2: Positive? = none,
}

pub fn parse(text: Str) -> Platform {
  claim if succeeds { motion.has_room_to_move(result) }

  file = input.decode_json<PlatformFile>(text)
  platform = Platform {
    tick_hz: file.tick_hz,
    pivot: point(file.pivot_mm),
    legs: per_leg(leg => file.legs[leg].leg(file.limits)),
  }

  check_neutral(platform)
  platform
}

fn point(coordinates: Coordinates) -> Point { vec3(coordinates[0], coordinates[1], coordinates[2]) }

fn LegEntry.leg(self, common: SharedLimits) -> Leg {
  limits = Limits {
    min_length: @limits.min_length_mm else common.min_length_mm,
    max_length: @limits.max_length_mm else common.max_length_mm,
    max_speed: @limits.max_speed_mm_s else common.max_speed_mm_s,
    max_acceleration: @limits.max_acceleration_mm_s2 else common.max_acceleration_mm_s2,
  }

  Leg { base: point(@base_mm), cabin: point(@cabin_mm), limits }
}

// A leg with no room to move at neutral is a mistake in this file, and no fault of any effect.
fn check_neutral(platform: Platform) {
  for leg, length in motion.neutral_lengths(platform) {
    limits = platform.legs[leg].limits
    if not (limits.min_length < length < limits.max_length) {
      travel = "{limits.min_length} to {limits.max_length} mm"
      fail Mistake {
        message: "leg {leg + 1} is {length} mm long at neutral, which isn't inside its travel of {travel}",
      }
    }
  }
}
