// What the tests of both kinds of window share.
import ./steady { Capacity, Span, TimedWindow }

// Generated steps can fill a window that's this small.
pub type SmallCapacity = Int where 1 <= it <= 12

// Joining texts doesn't commute, and its result shows every value and their order.
pub fn join(older: Text, newer: Text) -> Text { older + newer }

pub fn larger(older: Int, newer: Int) -> Int { max(older, newer) }

// A timed window that joins texts, and whose empty total is "-".
pub fn texts(capacity: Capacity, span: Span) -> TimedWindow<Text> {
  TimedWindow.new(capacity, span, "-", join)
}
