// What it means for a value to be the total of some others. Only proofs use this file.

// The values combined one at a time, from oldest to newest.
pub spec fn in_order<T>(values: [T], combine: fn(T, T) -> T) -> T {
  require values.size > 0

  last = values.size - 1
  if last == 0 { values[0] } else { combine(in_order(values[..last], combine), values[last]) }
}

pub spec fn is_associative<T>(combine: fn(T, T) -> T) -> Bool {
  every a: T {
    every b: T {
      every c: T {
        identical(combine(combine(a, b), c), combine(a, combine(b, c)))
      }
    }
  }
}

// Whether combining just these values, each once and in this order, gives this total for some way
// of placing the parentheses. That asks nothing of the operation, so it suits one that rounds.
pub spec fn is_total_of<T>(total: T, values: [T], combine: fn(T, T) -> T) -> Bool {
  opaque

  decreases values.size

  if values.size < 2 { return values.size == 1 and identical(total, values[0]) }
  any cut in 1..values.size {
    any older: T {
      any newer: T {
        is_total_of(older, values[..cut], combine)
          and is_total_of(newer, values[cut..], combine)
          and identical(combine(older, newer), total)
      }
    }
  }
}

// With an associative operation, the parentheses make no difference.
pub proof fn total_is_in_order<T>(total: T, values: [T], combine: fn(T, T) -> T) {
  require is_associative(combine), is_total_of(total, values, combine)
  decreases values.size
  claim values.size > 0 and identical(total, in_order(values, combine))

  prove every cut in 1..values.size {
    every older: T {
      every newer: T {
        if is_total_of(older, values[..cut], combine)
            and is_total_of(newer, values[cut..], combine) {
          identical(combine(older, newer), in_order(values, combine))
        }
      }
    }
  } by {
    total_is_in_order(older, values[..cut], combine)
    total_is_in_order(newer, values[cut..], combine)
    any_cut_will_do(values, cut, combine)
  }
}

proof fn any_cut_will_do<T>(values: [T], cut: Int, combine: fn(T, T) -> T) {
  require is_associative(combine), 0 < cut < values.size
  decreases values.size
  claim identical(
    combine(in_order(values[..cut], combine), in_order(values[cut..], combine)),
    in_order(values, combine),
  )

  if cut < values.size - 1 { any_cut_will_do(values[..values.size - 1], cut, combine) }
}

// Whether this is a total of the values from start up to, but not including, end.
pub spec fn covers<T>(total: T, values: [T], start: Int, end: Int, combine: fn(T, T) -> T) -> Bool {
  opaque

  0 <= start < end <= values.size and is_total_of(total, values[start..end], combine)
}

// Every call of the operation joins two neighboring runs, and the prover applies this to each.
pub proof fn neighbors_join<T>(
  older: T,
  newer: T,
  values: [T],
  start: Int,
  cut: Int,
  end: Int,
  combine: fn(T, T) -> T,
) {
  about covers(older, values, start, cut, combine),
    covers(newer, values, cut, end, combine),
    combine(older, newer)

  require covers(older, values, start, cut, combine), covers(newer, values, cut, end, combine)

  claim covers(combine(older, newer), values, start, end, combine)
}
