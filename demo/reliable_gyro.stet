// A gyro on the gimbal that never misses a tick. A reading is the turn since the last one.
import ./gimbal { Rotation, attitude_at }

const readings_per_second = 1000

pub type ReliableGyro { pub readonly readings: Size, attitude: Rotation }

pub fn ReliableGyro.new() -> ReliableGyro {
  ReliableGyro { readings: 0, attitude: attitude_after(0) }
}

// Moves on by one tick, and returns the rotation that the camera made in it.
pub fn ReliableGyro.read(edit self) -> Rotation {
  before = @attitude
  @readings += 1
  @attitude = attitude_after(@readings)
  before.inverse().times(@attitude)
}

// How far the camera has really turned over its last readings. The simulation knows where it was
// pointing at both ends, so this composes no readings.
pub fn ReliableGyro.true_turn(self, readings: Size) -> Rotation {
  attitude_after(max(@readings - readings, 0)).inverse().times(@attitude)
}

fn attitude_after(readings: Size) -> Rotation {
  attitude_at(F64(readings) / F64(readings_per_second))
}
