// What there is to draw besides the sand, as plain values.
import ./garden/rake { Head, Pose }
import ./garden/stone { Stone }

pub data Scene { stones: List<Stone>, rake: ShownRake? = none }

// `lift` is how far the teeth are above the sand.
pub data ShownRake { head: Head, pose: Pose, lift: F64 = 0.0 }
