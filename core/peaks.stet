// Finds the greatest shade in each short run of a spoke's bins.

import ./geometry { BinCount }
import ./route { Run }
import ./shades

// At run * bins + bin is the greatest shade in bin..bin + run.
pub type Peaks { pub readonly bins: BinCount, pub readonly longest_run: Run, shades: List<u16> }
  where shades.size == (longest_run + 1) * bins
  claim every bin in 0..@bins { @shades[bin] == shades.nothing }

// The greatest shade in first..first + run.
pub spec fn greatest_in(spoke: [u16], first: Int, run: Int) -> Int {
  claim 0 <= result <= 0xffff
  claim every bin in 0..spoke.size {
    if first <= bin < first + run { spoke[bin] <= result }
  }

  claim result == 0
    or any bin in 0..spoke.size { first <= bin < first + run and spoke[bin] == result }

  if run <= 0 { return shades.nothing }
  max(greatest_in(spoke, first, run - 1), Int(spoke.get(first + run - 1) else shades.nothing))
}

pub spec fn Peaks.are_of(self, spoke: [u16]) -> Bool {
  every run in 0..=@longest_run { has_row(@shades, spoke, run) } and spoke.size == @bins
}

spec fn has_row(peaks: [u16], spoke: [u16], run: Int) -> Bool {
  start = run * spoke.size
  0 <= start
    and start + spoke.size <= peaks.size
    and is_row(peaks[start..start + spoke.size], spoke, run)
}

spec fn is_row(row: [u16], spoke: [u16], run: Int) -> Bool {
  every bin in 0..row.size {
    if bin + run <= spoke.size { row[bin] == greatest_in(spoke, bin, run) }
  }
}

pub fn Peaks.new(bins: BinCount, longest_run: Run) -> Peaks {
  claim result.bins == bins and result.longest_run == longest_run

  Peaks { bins, longest_run, shades: List.filled((longest_run + 1) * bins, shades.nothing) }
}

pub fn Peaks.find(edit self, spoke: [u16]) {
  require spoke.size == @bins, @longest_run <= @bins
  claim @are_of(spoke)

  find_peaks(spoke, edit @shades, @longest_run)
}

pub inline fn Peaks.get(self, bin: Int, run: Run) -> u16 {
  proved require 0 <= bin < @bins and bin + run <= @bins and run <= @longest_run
  claim every spoke: List<u16> {
    if @are_of(spoke) { result == greatest_in(spoke, bin, run) }
  }

  @shades[run * @bins + bin]
}

// With these worked out in vectors, a leg takes one lookup however many bins it reads.
simd fn find_peaks(spoke: [u16], edit peaks: [u16], longest_run: Run) {
  proved require peaks.size == (longest_run + 1) * spoke.size and longest_run <= spoke.size
  proved require has_row(peaks, spoke, 0)
  claim every run in 0..=longest_run { has_row(peaks, spoke, run) }

  bins = spoke.size
  for run in 1..longest_run + 1 {
    // Each row is made from the one before it.
    invariant every shorter in 0..run { has_row(peaks, spoke, shorter) }

    row = run * bins
    extend_runs(peaks[row - bins..row], spoke[run - 1..], edit peaks[row..row + bins])
  }
}

inline fn extend_runs(shorter: [u16], next: [u16], edit longer: [u16]) {
  require next.size <= shorter.size, next.size <= longer.size
  claim every bin in 0..next.size { longer[bin] == max(shorter[bin], next[bin]) }

  for bin in 0..next.size { longer[bin] = max(shorter[bin], next[bin]) }
}
