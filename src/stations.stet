// Chooses the stations that a table has. They're exact decimals, so that a station is the same
// number however many steps it took to get there.

// A length in the file's own unit, to the four places that a table shows.
pub type Length = Decimal(4)

// Up to a billion, a float still holds all four places.
pub type Station = Length where -1_000_000_000 <= it <= 1_000_000_000

pub type Spacing = Length where 0 < it <= 1_000_000_000, "has to be above 0, and at most a billion"

// A station, a coordinate or a length as the design gives it, with no rounding.
pub type Measure = F64 where -1e9 <= it <= 1e9

// Anything shorter wouldn't show in a table, and has no direction that can be trusted.
pub const min_length = 0.0001

// A difference of two Measures has the floats' own error, so it's judged to six places.
pub fn is_too_short(length: F64) -> Bool { length.round_to(6) < min_length }

pub fn nearest_station(distance: Measure) -> Station {
  // It's out by half of the last place, and by the floats' own error.
  claim (F64(result) - distance).abs() <= 0.000051

  units = (distance * 1e4).round().to_int() else panic("a Measure is finite")
  Length.units(units)
}

pub proof fn floats_keep_order(lower: Station, higher: Station) {
  require lower <= higher

  claim F64(lower) <= F64(higher)
}

pub proof fn rounding_keeps_order(lower: Measure, higher: Measure) {
  require lower <= higher

  claim nearest_station(lower) <= nearest_station(higher)

  prove lower * 1e4 <= higher * 1e4
  prove (lower * 1e4).round() <= (higher * 1e4).round()
}

// A point of the design that's staked at any spacing, such as the start of a curve.
pub data Landmark { station: Station, label: Text }

// A part of the road, such as a curve.
pub data Stretch { start: Station, end: Station }

// Its end belongs to what comes next.
pub spec fn Stretch.has(self, station: Station) -> Bool { @start <= station < @end }

pub spec fn are_sorted_and_disjoint(stretches: [Stretch]) -> Bool {
  every i, stretch in stretches {
    stretch.start <= stretch.end and every j in 0..i { stretches[j].end <= stretch.start }
  }
}

// The lowest and highest landmarks are the ends of the road. A curve has the multiples of both
// spacings.
pub type Schedule {
  spacing: Spacing,
  landmarks: List<Station>,
  curve_spacing: Spacing,
  curves: List<Stretch>,
}
  claim @landmarks.size > 0 and @landmarks.is_sorted()
  claim are_sorted_and_disjoint(@curves)
  claim every curve in @curves { @landmarks.has(curve.start) and @landmarks.has(curve.end) }

pub fn Schedule.new(
  spacing: Spacing,
  landmarks: [Station],
  curve_spacing: Spacing,
  take curves: List<Stretch>,
) -> Schedule {
  require landmarks.size > 0
  proved require are_sorted_and_disjoint(curves)
  proved require every curve in curves { landmarks.has(curve.start) and landmarks.has(curve.end) }

  claim result.spacing == spacing and result.curve_spacing == curve_spacing
  claim result.curves == old curves
  claim every station: Station { result.landmarks.has(station) == landmarks.has(station) }

  Schedule { spacing, landmarks: landmarks.sorted(), curve_spacing, curves }
}

pub spec fn Schedule.is_on_road(self, station: Station) -> Bool {
  @landmarks.any(landmark => landmark <= station)
    and @landmarks.any(landmark => landmark >= station)
}

pub spec fn Schedule.has(self, station: Station) -> Bool {
  @landmarks.has(station)
    or (station.units % @spacing.units == 0 and @is_on_road(station))
    or (station.units % @curve_spacing.units == 0 and @is_on_curve(station))
}

pub fn Schedule.first(self) -> Station {
  claim @has(result)
  claim every station: Station {
    if @has(station) { station >= result }
  }

  @landmarks[0]
}

// Returns the station that follows `previous`, or none at the end of the road.
pub fn Schedule.after(self, previous: Station) -> Station? {
  require previous >= @landmarks[0]

  claim if result is some(next) { next > previous and @has(next) }

  // No station is passed over.
  claim every station: Station {
    if station > previous and @has(station) { result is some(next) and next <= station }
  }

  claim if @is_on_curve(previous) { result is some(next) and next - previous <= @curve_spacing }

  landmark = try @landmarks.get(@landmarks.partition_point(landmark => landmark <= previous))
  usual = min(next_multiple(previous, @spacing), landmark)

  // A curve ends at a landmark, so its spacing can't carry on to the line after it.
  on_curve = next_multiple(previous, @curve_spacing)
  if on_curve < usual and @is_on_curve(previous) { on_curve } else { usual }
}

fn Schedule.is_on_curve(self, station: Station) -> Bool {
  claim result == any curve in @curves { curve.has(station) }

  curve = @curves.get(@curves.partition_point(curve => curve.end <= station)) else return false
  curve.start <= station
}

fn next_multiple(previous: Station, spacing: Spacing) -> Length {
  claim previous < result <= previous + spacing and result.units % spacing.units == 0
  claim every station: Station {
    if previous < station < result { station.units % spacing.units != 0 }
  }

  spacing * (previous.units.floor_div(spacing.units) + 1)
}
