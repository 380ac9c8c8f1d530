// What it means to add up poses, and proofs that neutral ones make no difference, even to rounding.
// Nothing here runs.
import ./pose { Pose }

pub spec fn sum_of(poses: [Pose]) -> Pose {
  last = poses.last() else return pose.neutral
  sum_of(poses[..poses.size - 1]) + last
}

pub spec fn is_rising(positions: [Int]) -> Bool {
  every later in 0..positions.size {
    every earlier in 0..later { positions[earlier] < positions[later] }
  }
}

// A sum is the same without some of its neutral poses. `kept` has the positions of the others.
pub proof fn the_rest_add_nothing(all: [Pose], some_of: [Pose], kept: [Int]) {
  require some_of.size == kept.size, is_rising(kept)
  require every at, position in kept {
    0 <= position < all.size and identical(some_of[at], all[position])
  }

  require every at, each in all { kept.has(at) or identical(each, pose.neutral) }

  claim identical(sum_of(some_of), sum_of(all))

  if all.size > 0 {
    earlier = all[..all.size - 1]
    if kept.size > 0 and kept[kept.size - 1] == earlier.size {
      the_rest_add_nothing(earlier, some_of[..kept.size - 1], kept[..kept.size - 1])
    } else {
      the_rest_add_nothing(earlier, some_of, kept)
      neutral_leaves_a_sum(earlier)
    }
  }
}

// Adding 0 would change a -0, but a sum that starts from 0 never is one.
proof fn neutral_leaves_a_sum(poses: [Pose]) {
  claim identical(sum_of(poses) + pose.neutral, sum_of(poses))

  if poses.size > 0 {
    earlier = poses[..poses.size - 1]
    neutral_leaves_a_sum(earlier)
    neutral_leaves_one_more(sum_of(earlier), poses[poses.size - 1])
  } else {
    neutral_adds_nothing()
  }
}

proof fn neutral_leaves_one_more(total: Pose, next: Pose) {
  require identical(total + pose.neutral, total)

  claim identical(total + next + pose.neutral, total + next)

  zero_leaves_one_more(total.surge, next.surge)
  zero_leaves_one_more(total.sway, next.sway)
  zero_leaves_one_more(total.heave, next.heave)
  zero_leaves_one_more(total.roll, next.roll)
  zero_leaves_one_more(total.pitch, next.pitch)
  zero_leaves_one_more(total.yaw, next.yaw)
}

proof fn zero_leaves_one_more(total: F64, next: F64) {
  require identical(total + 0.0, total)

  claim identical(total + next + 0.0, total + next)
}

pub proof fn neutral_poses_add_up(poses: [Pose]) {
  require every each in poses { identical(each, pose.neutral) }

  claim identical(sum_of(poses), pose.neutral)

  neutral_adds_nothing()
  if poses.size > 0 { neutral_poses_add_up(poses[..poses.size - 1]) }
}

proof fn neutral_adds_nothing() { claim identical(pose.neutral + pose.neutral, pose.neutral) }
