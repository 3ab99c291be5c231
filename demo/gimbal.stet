// A simulated camera gimbal, whose gyro reports how far it has turned since the last reading.
import math { tau }
import extra/space { Quat }

pub type Rotation = Quat<F64>

const readings_per_second = 1000

// Each reading is measured in the camera's own frame, so a newer one goes on the right.
pub fn compose(older: Rotation, newer: Rotation) -> Rotation { older.times(newer) }

pub type Gimbal { pub readonly readings: Size, attitude: Rotation }

pub fn Gimbal.new() -> Gimbal { Gimbal { readings: 0, attitude: attitude_after(0) } }

// Moves on by one tick, and returns the rotation that the camera made in it.
pub fn Gimbal.read(edit self) -> Rotation {
  before = @attitude
  @readings += 1
  @attitude = attitude_after(@readings)
  before.inverse().times(@attitude)
}

// How far the camera has really turned over its last readings. The simulation knows where it was
// pointing at both ends, so this composes no readings.
pub fn Gimbal.true_turn(self, readings: Size) -> Rotation {
  attitude_after(max(@readings - readings, 0)).inverse().times(@attitude)
}

fn attitude_after(readings: Size) -> Rotation {
  attitude_at(F64(readings) / F64(readings_per_second))
}

// The camera pans round and round at an uneven rate, while it nods, and rolls with a slight tremor.
pub fn attitude_at(seconds: F64) -> Rotation {
  pan = 0.3 * seconds + wave(0.9, 0.1371, seconds)
  tilt = wave(0.6, 0.2213, seconds)
  roll = wave(0.2, 0.4177, seconds) + wave(0.004, 17.293, seconds)
  Quat.from_euler(:xyz, roll, tilt, pan)
}

fn wave(radians: F64, hertz: F64, seconds: F64) -> F64 { radians * (tau * hertz * seconds).sin() }

// The angle in radians of the smallest rotation that takes one to the other.
pub fn angle_between(a: Rotation, b: Rotation) -> F64 {
  a.inverse().times(b).to_rotation_vector().length()
}
