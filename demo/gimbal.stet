// A simulated camera gimbal: where it points at each moment, and how its rotations combine. The two
// sensors that read it are in reliable_gyro.stet and unreliable_gyro.stet.
import math { tau }
import extra/space { Quat }

pub type Rotation = Quat<F64>

// Each reading is measured in the camera's own frame, so a newer one goes on the right.
pub fn compose(older: Rotation, newer: Rotation) -> Rotation { older.times(newer) }

// The camera pans round and round at an uneven rate, while it nods, and rolls with a slight tremor.
pub fn attitude_at(seconds: F64) -> Rotation {
  pan = 0.3 * seconds + wave(0.9, 0.1371, seconds)
  tilt = wave(0.6, 0.2213, seconds)
  roll = wave(0.2, 0.4177, seconds) + wave(0.004, 17.293, seconds)
  Quat.from_euler(:xyz, roll, tilt, pan)
}

fn wave(radians: F64, hertz: F64, seconds: F64) -> F64 { radians * (tau * hertz * seconds).sin() }

// The angle in radians of the smallest rotation that takes one to the other.
pub fn angle_between(a: Rotation, b: Rotation) -> F64 {
  a.inverse().times(b).to_rotation_vector().length()
}
