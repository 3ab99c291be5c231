#!/bin/sh
# The system hands out memory only as it's first written, which takes far longer than a step. So a
# window has to have written its whole ring before its first reading, whatever its empty total is.
# The hard ones are zeros, and values that only use a part of their slot.
#
# This is a project of its own, so that `stet prove` doesn't prove a slide again for each type here.
set -e
if [ ! -e /proc/self/stat ]; then
  echo "this system doesn't report page faults" > "$SKIP_FILE"
  exit 0
fi

. test/importer.sh
enter_importer <<'STET'
import io
import local/steady { TimedWindow, Window }

data PageFaults { count: Int }

// A spectrum spans four pages, and a case without one only needs a tag.
type Spectrum = [F64; 2048]
type Reading = missing | spectrum(Spectrum)
data Stamped { at: Int, spectrum: Spectrum? }
type Labeled = blank | labeled(Text, Spectrum)

fn spectrum(level: Int) -> Spectrum { [F64(level); 2048] }

fn larger(older: Int, newer: Int) -> Int { max(older, newer) }
fn latest<T: Copy>(_older: T, newer: T) -> T { newer }

fn peaks(older: Spectrum?, newer: Spectrum?) -> Spectrum? {
  var highest = older else return newer
  levels = newer else return older
  for band in 0..2048 { highest[band] = max(highest[band], levels[band]) }
  highest
}

fn fuller(older: Reading, newer: Reading) -> Reading {
  :spectrum(levels) = newer else return older
  :spectrum(levels)
}

fn stamped_peaks(older: Stamped, newer: Stamped) -> Stamped {
  Stamped { at: max(older.at, newer.at), spectrum: peaks(older.spectrum, newer.spectrum) }
}

// How many times the system has had to give this process a page. Only Linux keeps this file.
fn page_faults() -> Int {
  stat = io.read_text("/proc/self/stat")
  after_name = stat.cut_last(')').1 else panic("the line has the program's name")
  after_name.words().get(7)?.to_int() else panic("the eighth field after the name is a count")
}

// Lets one function fill either kind of window. A timed one takes a reading's number as its time.
trait Fillable<T> {
  add(edit self, number: Int, take reading: T)
  has_total(self, expected: T) -> Bool
}

Window<T: Owned + Copy + Equal> is Fillable<T> {
  fn add(edit self, _number: Int, take reading: T) { @slide(reading) }
  fn has_total(self, expected: T) -> Bool { @total() == expected }
}

TimedWindow<T: Owned + Copy + Equal> is Fillable<T> {
  fn add(edit self, number: Int, take reading: T) {
    @push(number, reading) catch _ { panic("the readings are in order, and fit") }
  }

  fn has_total(self, expected: T) -> Bool { (@total() == expected) catch _ { false } }
}

// The window is made by a closure, so that the optimizer sees its empty total as a constant.
fn faults_while_filling<T, W: Fillable<T>>(
  capacity: Int,
  new_window: fn(Int) -> W,
  reading: fn(Int) -> T,
) -> Int {
  var window = new_window(capacity)

  // The first count may take pages of its own.
  _ = page_faults()
  before = page_faults()
  for number in 0..capacity { window.add(number, reading(number)) }
  count = page_faults() - before
  if not window.has_total(reading(capacity - 1)) { panic("the total is the last reading") }
  count
}

// Prints the faults that a window of each capacity takes, and returns their sum.
fn report<T, W: Fillable<T>>(
  name: Str,
  capacities: [Int],
  new_window: fn(Int) -> W,
  reading: fn(Int) -> T,
) -> Int {
  // Code and the stack take page faults too, when they're first used, and those aren't the ring's.
  _ = faults_while_filling(capacities[0] / 5, new_window, reading)

  counts = capacities.map(capacity => faults_while_filling(capacity, new_window, reading))
  Console.print("{name}: {counts}")
  counts.sum()
}

fn main() {
  // The larger rings span ten huge pages or more, which is too many to come from earlier rings.
  sizes = [100, 2000]
  counts = [
    report("an optional", sizes, n => Window.new(n, none, peaks), n => some(spectrum(n))),
    report(
      "a variant",
      sizes,
      n => Window.new(n, Reading.missing, fuller),
      n => Reading.spectrum(spectrum(n)),
    ),
    report(
      "a record",
      sizes,
      n => Window.new(n, Stamped { at: 0, spectrum: none }, stamped_peaks),
      n => Stamped { at: n, spectrum: spectrum(n) },
    ),
    report(
      "an owner of memory",
      sizes,
      n => Window.new(n, Labeled.blank, latest),
      n => Labeled.labeled("", spectrum(n)),
    ),
    report("an array of zeros", sizes, n => Window.new(n, spectrum(0), latest), spectrum),
    report("zero", [3_000_000, 10_000_000], n => Window.new(n, 0, larger), n => n),

    // A timed window has a second ring, of times, which start as zeros.
    report("times", [3_000_000, 10_000_000], n => TimedWindow.new(n, n, 0, larger), n => n),
  ]

  if counts.sum() > 0 { fail PageFaults { count: counts.sum() } }
}
STET
stet run src/main.stet

# Only an optimized build leaves out the writes that it thinks nobody needs.
stet build
tmp/main
