// Chooses the stations that a table has.
import ./stations { Length, Spacing, Station, Stretch, are_sorted_and_disjoint }

// The lowest and highest landmarks are the ends of the road. A curve has the multiples of both
// spacings.
pub type Schedule {
  spacing: Spacing,
  landmarks: List<Station>,
  curve_spacing: Spacing,
  curves: List<Stretch>,
}
  claim @landmarks.size > 0 and @landmarks.is_sorted()
  claim are_sorted_and_disjoint(@curves)
  claim every curve in @curves { @landmarks.has(curve.start) and @landmarks.has(curve.end) }

pub fn Schedule.new(
  spacing: Spacing,
  landmarks: [Station],
  curve_spacing: Spacing,
  take curves: List<Stretch>,
) -> Schedule {
  require landmarks.size > 0
  proved require are_sorted_and_disjoint(curves)
  proved require every curve in curves { landmarks.has(curve.start) and landmarks.has(curve.end) }

  claim result.spacing == spacing and result.curve_spacing == curve_spacing
  claim result.curves == old curves
  claim every station: Station { result.landmarks.has(station) == landmarks.has(station) }

  Schedule { spacing, landmarks: landmarks.sorted(), curve_spacing, curves }
}

pub spec fn Schedule.is_on_road(self, station: Station) -> Bool {
  @landmarks.any(landmark => landmark <= station)
    and @landmarks.any(landmark => landmark >= station)
}

pub spec fn Schedule.has(self, station: Station) -> Bool {
  @landmarks.has(station)
    or (station.units % @spacing.units == 0 and @is_on_road(station))
    or (station.units % @curve_spacing.units == 0 and @is_on_curve(station))
}

pub fn Schedule.first(self) -> Station {
  claim @has(result)
  claim every station: Station {
    if @has(station) { station >= result }
  }

  @landmarks[0]
}

// Returns the station that follows `previous`, or none at the end of the road.
pub fn Schedule.after(self, previous: Station) -> Station? {
  require previous >= @landmarks[0]

  claim if result is some(next) { next > previous and @has(next) }

  // No station is passed over.
  claim every station: Station {
    if station > previous and @has(station) { result is some(next) and next <= station }
  }

  claim if @is_on_curve(previous) { result is some(next) and next - previous <= @curve_spacing }

  landmark = try @landmarks.get(@landmarks.partition_point(landmark => landmark <= previous))
  usual = min(next_multiple(previous, @spacing), landmark)

  // A curve ends at a landmark, so its spacing can't carry on to the line after it.
  on_curve = next_multiple(previous, @curve_spacing)
  if on_curve < usual and @is_on_curve(previous) { on_curve } else { usual }
}

fn Schedule.is_on_curve(self, station: Station) -> Bool {
  claim result == any curve in @curves { curve.has(station) }

  curve = @curves.get(@curves.partition_point(curve => curve.end <= station)) else return false
  curve.start <= station
}

fn next_multiple(previous: Station, spacing: Spacing) -> Length {
  claim previous < result <= previous + spacing and result.units % spacing.units == 0
  claim every station: Station {
    if previous < station < result { station.units % spacing.units != 0 }
  }

  spacing * (previous.units.floor_div(spacing.units) + 1)
}
