// A road seen in cross section: it has its crown, except where a curve is banked.
import ./bank { Bank, Crown, Side }
import ./mismatch { Mismatch, Tolerances, check }
import ./stations { Landmark, Station }

pub type Pavement {
  pub readonly crown: Crown,
  pub readonly banks: List<Bank>,       // In order of their starts, and then as in the file
  pub readonly blank_lines: List<Int>,  // The line of each Superelevation that has no values
  furthest_ends: List<Station>,         // For each bank, how far it or any before it reaches
}

pub fn Pavement.new(crown: Crown, banks: [Bank], blank_lines: [Int]) -> Pavement {
  sorted = banks.sorted_by(bank => bank.start())
  var furthest_ends = List<Station>()
  for bank in sorted {
    furthest_ends.push(max(bank.end(), furthest_ends.last() else bank.end()))
  }

  Pavement { crown, banks: sorted, blank_lines, furthest_ends }
}

pub fn Pavement.slope_at(self, station: Station, side: Side) -> F64 {
  bank = @bank_at(station) else return -@crown
  bank.slope_at(station, side, @crown)
}

// Where banks overlap, the one that began last governs.
pub fn Pavement.bank_at(self, station: Station) -> Bank? {
  begun = @banks.partition_point(bank => bank.start() <= station)

  // Without this, each station between two banks would search back to the start of the road.
  if begun == 0 or @furthest_ends[begun - 1] < station { return none }
  @banks[try @banks[..begun].find_last_where(bank => bank.covers(station))]
}

pub fn Pavement.mismatches(self, tolerances: Tolerances) -> List<Mismatch> {
  var found = List<Mismatch>()
  for i, earlier in @banks {
    for j in i + 1..@banks.size {
      later = @banks[j]
      if later.start() >= earlier.end() { break }
      found.append(
        check(:bank_overlap, F64(later.start()), overlap(earlier, later), tolerances.gap)
      )
    }
  }

  found
}

// Returns the length that two banks share, which is negative if they're apart.
fn overlap(earlier: Bank, later: Bank) -> F64 {
  F64(min(earlier.end(), later.end()) - later.start())
}

// Returns the banks' named points, with no name twice at one station.
pub fn Pavement.landmarks(self) -> List<Landmark> {
  var marks = @banks.flat_map(bank => bank.marks(@crown))
  marks.sort_by(((station, mark)) => (station, Int(mark)))
  marks.dedup()
  marks.map(((station, mark)) => Landmark { station, label: mark.label })
}

pub fn Pavement.warnings(self) -> List<Text> {
  var warnings = @blank_lines.map(blank_warning)

  // A gap tolerance that's as long as a bank lets another hide it altogether.
  for i in 1..@banks.size {
    if @banks[i - 1].start() == @banks[i].start() { warnings.push(tie_warning(@banks[i].start())) }
  }

  warnings
}

pub fn tie_warning(station: Station) -> Text {
  "station {station}: more than one <Superelevation> begins here, and the last in the file governs"
}

pub fn blank_warning(line: Int) -> Text {
  "line {line}: <Superelevation> has no stations and no rate, so it leaves the crown as it is"
}
