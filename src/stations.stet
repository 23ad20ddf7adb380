// The lengths and stations that the whole program works in, and their limits. A table's are exact
// decimals, so that a station is the same number however many steps it took to get there.

// A length in the file's own unit, to the four places that a table shows.
pub type Length = Decimal(4)

// Up to a billion, a float still holds all four places.
pub type Station = Length where -1_000_000_000 <= it <= 1_000_000_000

pub type Spacing = Length where 0 < it <= 1_000_000_000, "has to be above 0, and at most a billion"

// A station, a coordinate or a length as the design gives it, with no rounding.
pub type Measure = F64 where -1e9 <= it <= 1e9

// Anything shorter wouldn't show in a table, and has no direction that can be trusted.
pub const min_length = 0.0001

// A difference of two Measures has the floats' own error, so it's judged to six places.
pub fn is_too_short(length: F64) -> Bool { length.round_to(6) < min_length }

pub fn nearest_station(distance: Measure) -> Station {
  // It's out by half of the last place, and by the floats' own error.
  claim (F64(result) - distance).abs() <= 0.000051

  units = (distance * 1e4).round().to_int() else panic("a Measure is finite")
  Length.units(units)
}

pub proof fn floats_keep_order(lower: Station, higher: Station) {
  require lower <= higher

  claim F64(lower) <= F64(higher)
}

pub proof fn rounding_keeps_order(lower: Measure, higher: Measure) {
  require lower <= higher

  claim nearest_station(lower) <= nearest_station(higher)

  prove lower * 1e4 <= higher * 1e4
  prove (lower * 1e4).round() <= (higher * 1e4).round()
}

// A point of the design that's staked at any spacing, such as the start of a curve.
pub data Landmark { station: Station, label: Text }

// A part of the road, such as a curve.
pub data Stretch { start: Station, end: Station }

// Its end belongs to what comes next.
pub spec fn Stretch.has(self, station: Station) -> Bool { @start <= station < @end }

pub spec fn are_sorted_and_disjoint(stretches: [Stretch]) -> Bool {
  every i, stretch in stretches {
    stretch.start <= stretch.end and every j in 0..i { stretches[j].end <= stretch.start }
  }
}
