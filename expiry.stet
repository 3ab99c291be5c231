// When a reading has expired, and how many an advance drops. Only proofs use this file.

pub spec fn is_expired(time: Int, clock: Int, span: Int) -> Bool { time + span <= clock }

// How many of the readings with these times an advance drops, if it leaves the clock as given.
pub spec fn drop_count(times: [Int], clock: Int, span: Int) -> Int {
  claim 0 <= result <= times.size

  expired = times.find_where(time => not is_expired(time, clock, span)) else return times.size
  min(expired, 4)
}

pub spec fn is_in_order(times: [Int]) -> Bool {
  every later in 0..times.size {
    every earlier in 0..later { times[earlier] <= times[later] }
  }
}
