#!/bin/sh
# The system hands out memory only as it's first written, which takes far longer than a step. So a
# window has to have written its whole ring before its first reading, whatever its empty total is.
# The hard ones are zeros, and values that only use a part of their slot.
#
# This is a project of its own, so that `stet prove` doesn't prove a slide again for each type here.
set -e
if [ ! -e /proc/self/stat ]; then
  echo "this system doesn't report page faults" > "$SKIP_FILE"
  exit 0
fi

. test/importer.sh
enter_importer <<'STET'
import io
import local/steady { TimedWindow, Window }

data PageFaults { count: Int }

// A spectrum spans four pages, and a case without one only needs a tag.
type Spectrum = [F64; 2048]
type Reading = missing | spectrum(Spectrum)
data Stamped { at: Int, spectrum: Spectrum? }
type Labeled = blank | labeled(Text, Spectrum)

fn spectrum(level: Int) -> Spectrum { [F64(level); 2048] }

fn larger(older: Int, newer: Int) -> Int { max(older, newer) }
fn latest<T: Copy>(_older: T, newer: T) -> T { newer }

fn peaks(older: Spectrum?, newer: Spectrum?) -> Spectrum? {
  var highest = older else return newer
  levels = newer else return older
  for band in 0..2048 { highest[band] = max(highest[band], levels[band]) }
  highest
}

fn fuller(older: Reading, newer: Reading) -> Reading {
  :spectrum(levels) = newer else return older
  :spectrum(levels)
}

fn stamped_peaks(older: Stamped, newer: Stamped) -> Stamped {
  Stamped { at: max(older.at, newer.at), spectrum: peaks(older.spectrum, newer.spectrum) }
}

// How many times the system has had to give this process a page. Only Linux keeps this file.
fn page_faults() -> Int {
  stat = io.read_text("/proc/self/stat")
  after_name = stat.cut_last(')').1 else panic("the line has the program's name")
  after_name.words().get(7)?.to_int() else panic("the eighth field after the name is a count")
}

// The window is made by a closure, so that the optimizer sees its empty total as a constant.
fn faults_while_filling<T: Owned + Copy + Equal>(
  capacity: Int,
  new_window: fn(Int) -> Window<T>,
  reading: fn(Int) -> T,
) -> Int {
  var window = new_window(capacity)

  // The first count may take pages of its own.
  _ = page_faults()
  before = page_faults()
  for number in 0..capacity { window.slide(reading(number)) }
  count = page_faults() - before
  if window.total() != reading(capacity - 1) { panic("the total is the last reading") }
  count
}

// Prints the faults that a window of each capacity takes, and returns their sum.
fn report<T: Owned + Copy + Equal>(
  name: Str,
  capacities: [Int],
  new_window: fn(Int) -> Window<T>,
  reading: fn(Int) -> T,
) -> Int {
  // Code and the stack take page faults too, when they're first used, and those aren't the ring's.
  _ = faults_while_filling(capacities[0] / 5, new_window, reading)

  counts = capacities.map(capacity => faults_while_filling(capacity, new_window, reading))
  Console.print("{name}: {counts}")
  counts.sum()
}

// A timed window has a second ring, of times, which start as zeros.
fn timed_faults_while_filling(capacity: Int) -> Int {
  var window = TimedWindow<Int>.new(capacity, capacity, 0, larger)
  _ = page_faults()
  before = page_faults()
  for time in 0..capacity { window.push(time, time) }
  count = page_faults() - before
  if window.total() != capacity - 1 { panic("the total is the last reading") }
  count
}

fn report_timed(capacities: [Int]) -> Int {
  _ = timed_faults_while_filling(capacities[0] / 5)

  counts = capacities.map(capacity => timed_faults_while_filling(capacity))
  Console.print("times: {counts}")
  counts.sum()
}

fn main() {
  // The larger rings span ten huge pages or more, which is too many to come from earlier rings.
  sizes = [100, 2000]
  counts = [
    report("an optional", sizes, n => Window.new(n, none, peaks), n => some(spectrum(n))),
    report(
      "a variant",
      sizes,
      n => Window.new(n, Reading.missing, fuller),
      n => Reading.spectrum(spectrum(n)),
    ),
    report(
      "a record",
      sizes,
      n => Window.new(n, Stamped { at: 0, spectrum: none }, stamped_peaks),
      n => Stamped { at: n, spectrum: spectrum(n) },
    ),
    report(
      "an owner of memory",
      sizes,
      n => Window.new(n, Labeled.blank, latest),
      n => Labeled.labeled("", spectrum(n)),
    ),
    report("an array of zeros", sizes, n => Window.new(n, spectrum(0), latest), spectrum),
    report("zero", [3_000_000, 10_000_000], n => Window.new(n, 0, larger), n => n),
    report_timed([3_000_000, 10_000_000]),
  ]

  if counts.sum() > 0 { fail PageFaults { count: counts.sum() } }
}
STET
stet run src/main.stet

# Only an optimized build leaves out the writes that it thinks nobody needs.
stet build
tmp/main
