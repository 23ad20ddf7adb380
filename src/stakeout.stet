// Prints a road's stakeout table, as CSV.
import ./road { Offset, Road }
import ./stations { Schedule, Spacing, Station }

// Rows are printed as they're worked out, so a long table takes no more memory than a short one.
pub fn print_table(road: Road, spacing: Spacing, offsets: [Offset]) {
  labels = road.labels()
  schedule = Schedule(spacing, labels.keys())
  Console.print(header(road))
  var station = schedule.first()
  loop {
    label = labels.get(station)?.join(" ") else ""
    for offset in offsets { Console.print("{row(road, station, offset)},{label}") }
    station = schedule.after(station) else break
  }
}

fn header(road: Road) -> Text {
  unit = road.alignment.unit.column_suffix
  "station{unit},offset{unit},northing{unit},easting{unit},azimuth_deg,centerline_elevation{unit},point"
}

fn row(road: Road, station: Station, offset: Offset) -> Text {
  stake = road.stake(station, offset)
  position = "{length_text(stake.point.north)},{length_text(stake.point.east)}"
  elevation = stake.elevation.map(length_text) else ""
  "{station},{offset},{position},{azimuth_text(stake.azimuth)},{elevation}"
}

// Rounding first keeps a tiny negative number from printing as -0.0000.
fn length_text(length: F64) -> Text { length.round_to(4).to_fixed(4) }

// Rounding first keeps a direction just west of north from printing as 360.
fn azimuth_text(azimuth: F64) -> Text {
  azimuth.to_degrees().round_to(6).floor_mod(360.0).to_fixed(6)
}

expect length_text(-1e-9) == "0.0000"
expect azimuth_text(-1e-12) == "0.000000"
expect azimuth_text(F64(each(-450, -90, 270, 630)).to_radians()) == "270.000000"
