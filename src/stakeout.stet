// Prints a road's stakeout table, as CSV.
import ./road { Offset, Road }
import ./schedule { Schedule }
import ./stations { Spacing, Station }

// Rows are printed as they're worked out, so a long table takes no more memory than a short one.
pub fn print_table(road: Road, spacing: Spacing, curve_spacing: Spacing, offsets: [Offset]) {
  // Every station is on the road, and comes after those before it.
  claim before print_station(_, station, _, _) {
    road.start() <= station <= road.end()
      and every print_station(_, earlier, _, _) returned _ { earlier < station }
  }

  // Neither end is missing, and nor is any joint, any multiple of the spacing, or any of the curve
  // spacing on a curve. The only other stations are named points.
  claim every station: Station {
    if is_required(road, spacing, curve_spacing, station) {
      print_station(_, station, _, _) returned _
    }
  }

  claim before print_station(_, station, _, _) {
    is_required(road, spacing, curve_spacing, station) or road.labels().has(station)
  }

  // From any stake on a curve, a string line reaches the next within the curve spacing.
  claim every print_station(_, station, _, _) returned _ {
    if road.alignment.centerline.is_on_curve(station) {
      any print_station(_, next, _, _) returned _ { station < next <= station + curve_spacing }
    }
  }

  // The spacings only choose the stations. What's printed for one doesn't depend on them.
  claim before print_station(given_road, station, given_offsets, label) {
    identical(given_road, road)
      and given_offsets == offsets
      and label == label_at(road.labels(), station)
  }

  // There's one header, which comes first, and nothing else but the stations' rows.
  claim print_header.calls.size == 1
  claim before print_station(_, _, _, _) { print_header returned _ }
  claim never uses Stdout except [print_header, print_station]

  labels = road.labels()
  schedule = Schedule(spacing, labels.keys(), curve_spacing, road.alignment.centerline.curves())
  print_header(road)
  var station = schedule.first()
  loop {
    invariant schedule.has(station)
    invariant every print_station(_, earlier, _, _) returned _ { earlier < station }
    invariant every earlier: Station {
      if earlier < station and schedule.has(earlier) { print_station(_, earlier, _, _) returned _ }
    }

    invariant every print_station(_, earlier, _, _) returned _ {
      if road.alignment.centerline.is_on_curve(earlier) {
        station <= earlier + curve_spacing or any print_station(_, next, _, _) returned _ {
          earlier < next <= earlier + curve_spacing
        }
      }
    }

    print_station(road, station, offsets, label_at(labels, station))
    station = schedule.after(station) else break
  }
}

spec fn is_required(
  road: Road,
  spacing: Spacing,
  curve_spacing: Spacing,
  station: Station,
) -> Bool {
  station == road.start()
    or station == road.end()
    or road.alignment.centerline.is_boundary(station)
    or (road.start() < station < road.end() and station.units % spacing.units == 0)
    or (road.alignment.centerline.is_on_curve(station) and station.units % curve_spacing.units == 0)
}

fn label_at(labels: Map<Station, List<Text>>, station: Station) -> Text {
  labels.get(station)?.join(" ") else ""
}

fn print_station(road: Road, station: Station, offsets: [Offset], label: Str) {
  // There's one row for each offset, in order.
  claim Console.print.calls.size == offsets.size
  claim before Console.print(line) {
    line == row(road, station, offsets[Console.print.calls.size], label)
  }

  for offset in offsets { Console.print(row(road, station, offset, label)) }
}

fn print_header(road: Road) {
  claim Console.print.calls.size == 1

  unit = road.alignment.unit.column_suffix
  position = "station{unit},offset{unit},northing{unit},easting{unit}"
  pavement = if road.alignment.pavement is none {
    ""
  } else {
    ",cross_slope_pct,pavement_elevation{unit}"
  }

  Console.print("{position},azimuth_deg,centerline_elevation{unit}{pavement},point")
}

fn row(road: Road, station: Station, offset: Offset, label: Str) -> Text {
  stake = road.stake(station, offset)
  position = "{length_text(stake.point.north)},{length_text(stake.point.east)}"
  elevation = stake.elevation.map(length_text) else ""
  pavement = pavement_cells(road, station, offset)
  "{station},{offset},{position},{azimuth_text(stake.azimuth)},{elevation}{pavement},{label}"
}

// Each cell has a comma before it. A table with no crown has neither.
fn pavement_cells(road: Road, station: Station, offset: Offset) -> Text {
  if road.alignment.pavement is none { return "" }
  slope = road.cross_slope(station, offset).map(length_text) else ""
  elevation = road.pavement_elevation(station, offset).map(length_text) else ""
  ",{slope},{elevation}"
}

// Rounding first keeps a tiny negative number from printing as -0.0000.
fn length_text(length: F64) -> Text { length.round_to(4).to_fixed(4) }

// Rounding first keeps a direction just west of north from printing as 360.
fn azimuth_text(azimuth: F64) -> Text {
  azimuth.to_degrees().round_to(6).floor_mod(360.0).to_fixed(6)
}

expect length_text(-1e-9) == "0.0000"
expect azimuth_text(-1e-12) == "0.000000"
expect azimuth_text(F64(each(-450, -90, 270, 630)).to_radians()) == "270.000000"
