// Carries what's proved about a descent's legs over to the poses that are taken from them.
part of ride

spec fn lies_on(legs: [Leg], pose: Pose) -> Bool {
  any leg in legs {
    any seconds: F64 {
      energy.is_brief(seconds) and identical(pose, pose_on(leg, seconds))
    }
  }
}

proof fn poses_are_honest(legs: [Leg], poses: [Pose], top: F64) {
  claim every pose in poses {
    if lies_on(legs, pose) and energy.is_honest(legs, top) {
      is_at_most(pose.energy(), top) and if stays_on_wood(legs) { is_at_least(pose.energy(), top) }
    }
  }
}
