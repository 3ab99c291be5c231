// When a reading has expired, and how many a call drops. Only proofs use this file.

pub spec fn is_expired(time: Int, clock: Int, span: Int) -> Bool { time + span <= clock }

// The earliest time that hasn't expired by either span.
pub spec fn start_of_both(clock: Int, old_span: Int, new_span: Int) -> Int {
  clock - min(old_span, new_span) + 1
}

// How many of the readings with these times one call drops, if it's dropping those before the
// cutoff.
pub spec fn drop_count(times: [Int], cutoff: Int) -> Int {
  claim 0 <= result <= times.size

  expired = count_before(times, cutoff)
  if expired == times.size { expired } else { min(expired, 4) }
}

// How many of the oldest readings are before the cutoff.
pub spec fn count_before(times: [Int], cutoff: Int) -> Int {
  times.find_where(time => time >= cutoff) else times.size
}

pub spec fn is_in_order(times: [Int]) -> Bool {
  every later in 0..times.size {
    every earlier in 0..later { times[earlier] <= times[later] }
  }
}
