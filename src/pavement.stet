// A road seen in cross section: it has its crown, except where a curve is banked.
import ./bank { Bank, Crown }
import ./mismatch { Mismatch, Tolerances, check, is_within_or_listed, is_within }
import ./plan { Side }
import ./stations { Landmark, Station }

pub type Pavement {
  pub readonly crown: Crown,
  pub readonly banks: List<Bank>,       // In order of their starts, and then as in the file
  pub readonly blank_lines: List<Int>,  // The line of each Superelevation that has no values
  furthest_ends: List<Station>,         // For each bank, how far it or any before it reaches
}
  claim every i in 0..@banks.size {
    every j in i + 1..@banks.size { @banks[i].start() <= @banks[j].start() }
  }

  claim are_furthest_ends(@furthest_ends, @banks)

spec fn are_furthest_ends(ends: [Station], banks: [Bank]) -> Bool {
  ends.size == banks.size and every j in 0..banks.size {
    every i in 0..=j { banks[i].end() <= ends[j] }
  }
}

pub fn Pavement.new(crown: Crown, banks: [Bank], blank_lines: [Int]) -> Pavement {
  claim is_permutation(result.banks, banks)

  sorted = banks.sorted_by(bank => bank.start())
  var furthest_ends = List<Station>()
  for bank in sorted {
    furthest_ends.push(max(bank.end(), furthest_ends.last() else bank.end()))
  }

  Pavement { crown, banks: sorted, blank_lines, furthest_ends }
}

pub fn Pavement.slope_at(self, station: Station, side: Side) -> F64 {
  bank = @bank_at(station) else return -@crown
  bank.slope_at(station, side, @crown)
}

// Where banks overlap, the one that began last governs.
pub fn Pavement.bank_at(self, station: Station) -> Bank? {
  claim if result is some(bank) {
    bank.covers(station) and any other in @banks { identical(other, bank) }
  }

  // A bank only gives way to one that began no earlier.
  claim every other in @banks {
    if other.covers(station) { result is some(bank) and bank.start() >= other.start() }
  }

  begun = @banks.partition_point(bank => bank.start() <= station)

  // Without this, each station between two banks would search back to the start of the road.
  if begun == 0 or @furthest_ends[begun - 1] < station { return none }
  @banks[try @banks[..begun].find_last_where(bank => bank.covers(station))]
}

// No two banks overlap by more than the gap tolerance, whether or not they're neighbors.
pub spec fn Pavement.has_no_overlap(self, tolerances: Tolerances) -> Bool {
  every i in 0..@banks.size {
    every j in i + 1..@banks.size { is_within(overlap(@banks[i], @banks[j]), tolerances.gap) }
  }
}

pub spec fn Pavement.is_listed_in(self, found: [Mismatch], tolerances: Tolerances) -> Bool {
  every i in 0..@banks.size {
    every j in i + 1..@banks.size { overlap_is_listed(found, @banks[i], @banks[j], tolerances) }
  }
}

spec fn overlap_is_listed(
  found: [Mismatch],
  earlier: Bank,
  later: Bank,
  tolerances: Tolerances,
) -> Bool {
  is_within_or_listed(
    found,
    :bank_overlap,
    F64(later.start()),
    overlap(earlier, later),
    tolerances.gap,
  )
}

pub fn Pavement.mismatches(self, tolerances: Tolerances) -> List<Mismatch> {
  claim result.is_empty() == @has_no_overlap(tolerances)
  claim @is_listed_in(result, tolerances)

  var found = List<Mismatch>()
  for i, earlier in @banks {
    for j in i + 1..@banks.size {
      invariant every a in 0..i {
        every b in a + 1..@banks.size { overlap_is_listed(found, @banks[a], @banks[b], tolerances) }
      }

      invariant every b in i + 1..j { overlap_is_listed(found, earlier, @banks[b], tolerances) }
      invariant if @has_no_overlap(tolerances) { found.is_empty() }

      later = @banks[j]
      if later.start() >= earlier.end() { break }
      found.append(
        check(:bank_overlap, F64(later.start()), overlap(earlier, later), tolerances.gap)
      )
    }
  }

  found
}

// Returns the length that two banks share, which is negative if they're apart.
fn overlap(earlier: Bank, later: Bank) -> F64 {
  F64(min(earlier.end(), later.end()) - later.start())
}

// Returns the banks' named points, with no name twice at one station.
pub fn Pavement.landmarks(self) -> List<Landmark> {
  var marks = @banks.flat_map(bank => bank.marks(@crown))
  marks.sort_by(((station, mark)) => (station, Int(mark)))
  marks.dedup()
  marks.map(((station, mark)) => Landmark { station, label: mark.label })
}
