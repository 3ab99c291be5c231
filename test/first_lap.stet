// The system hands out zeroed memory only as it's first written, which takes far longer than a
// step. So a window that's made from zeros has to have written its ring before its first reading.
import io
import steady { Window }

data PageFaults { count: Int }

fn larger(older: Int, newer: Int) -> Int { max(older, newer) }

// How many times the system has had to give this process a page. Only Linux keeps this file.
fn page_faults() -> Int {
  stat = io.read_text("/proc/self/stat")
  after_name = stat.cut_last(')').1 else panic("the line has the program's name")
  after_name.words().get(7)?.to_int() else panic("the eighth field after the name is a count")
}

fn faults_while_filling(capacity: Int) -> Int {
  var window = Window<Int>.new(capacity, 0, larger)

  // The first count may take pages of its own.
  _ = page_faults()
  before = page_faults()
  for reading in 0..capacity { window.slide(reading) }
  count = page_faults() - before
  if window.total() != capacity - 1 { panic("the last reading is the highest") }
  count
}

// A spectrum spans four pages, but `none` is only a tag on one of them.
type Spectrum = [F64; 2048]

fn peaks(older: Spectrum?, newer: Spectrum?) -> Spectrum? {
  var highest = older else return newer
  levels = newer else return older
  for band in 0..2048 { highest[band] = max(highest[band], levels[band]) }
  highest
}

fn faults_while_filling_with_spectra(capacity: Int) -> Int {
  var window = Window<Spectrum?>.new(capacity, none, peaks)
  _ = page_faults()
  before = page_faults()
  for reading in 0..capacity { window.slide([F64(reading); 2048]) }
  count = page_faults() - before
  if window.total() != [F64(capacity - 1); 2048] { panic("the last reading is the highest") }
  count
}

fn main() {
  if not io.exists("/proc/self/stat") {
    io.save("{Env.get("SKIP_FILE") else return}", "this system doesn't report page faults")
    return
  }

  // Code takes page faults too, the first time that it runs, and those aren't the ring's.
  _ = faults_while_filling(1000)
  _ = faults_while_filling_with_spectra(20)

  spectra = faults_while_filling_with_spectra(100)
  if spectra > 0 { fail PageFaults { count: spectra } }

  // Each ring spans ten huge pages or more.
  for capacity in [3_000_000, 10_000_000] {
    count = faults_while_filling(capacity)
    if count > 0 { fail PageFaults { count } }
  }
}
