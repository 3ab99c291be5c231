// Makes the lists for a window's rings. The system only supplies a page of memory when it's first
// written, and a push would have to wait for any page that isn't written here.

must only panic explicitly

// Filling a list can skip zeros, and the bytes that a value such as none doesn't use, but closing a
// gap moves every byte.
pub inline fn written_list<T: Owned + Copy>(size: Size, filler: T) -> List<T> {
  var list = List.filled(size + 1, filler)
  _ = list.remove(0)
  list
}
