// One banked curve, which LandXML calls a Superelevation. The road tilts about its centerline.
//
// A slope is in percent, outward from the centerline, and is negative where the pavement falls.
import ./plan { Side }
import ./stations { Length, Station }

// How steeply the unbanked road falls to each side.
pub type Crown = F64 where 0.0 <= it <= 20.0, "has to be from 0 to 20"

// How steeply the outside rises where the road is fully banked.
pub type Rate = F64 where 0.0 < it <= 20.0

// The stations at one end of a bank where its outside falls by the crown, is level, and rises by
// the full rate.
pub data Transition { normal: Station, level: Station, full: Station }

pub fn stations_rise(entry: Transition, exit: Transition) -> Bool {
  entry.normal < entry.level < entry.full <= exit.full < exit.level < exit.normal
}

// `line` is where its Superelevation is in the file.
pub data Bank { entry: Transition, exit: Transition, rate: Rate, inside: Side, line: Int }
  where stations_rise(entry, exit)

pub fn Bank.start(self) -> Station { @entry.normal }

pub fn Bank.end(self) -> Station { @exit.normal }

pub fn Bank.covers(self, station: Station) -> Bool { @start() <= station <= @end() }

pub fn Bank.slope_at(self, station: Station, side: Side, crown: Crown) -> F64 {
  require @covers(station)

  claim result.abs() <= max(crown, @rate)

  outside = @outside_slope(station, crown)
  if side == @inside { -max(crown, outside) } else { outside }
}

fn Bank.outside_slope(self, station: Station, crown: Crown) -> F64 {
  require @covers(station)

  claim -crown <= result <= @rate

  if station < @entry.level {
    -crown * progress(@entry.level, @entry.normal, station)
  } else if station < @entry.full {
    @rate * progress(@entry.level, @entry.full, station)
  } else if station <= @exit.full {
    @rate
  } else if station <= @exit.level {
    @rate * progress(@exit.level, @exit.full, station)
  } else {
    -crown * progress(@exit.level, @exit.normal, station)
  }
}

// This changes steadily from 0 at `from` to 1 at `to`.
fn progress(from: Station, to: Station, station: Station) -> F64 {
  require from != to, min(from, to) <= station <= max(from, to)

  claim 0.0 <= result <= 1.0

  F64((station.units - from.units).abs()) / F64((to.units - from.units).abs())
}

// A bank's named points. Those that share a station are listed in this order.
pub table Mark  | label: Str {
  normal_crown  | "NC"
  level_crown   | "LC"
  reverse_crown | "RC"
  full_super    | "FS"
}

pub fn Bank.marks(self, crown: Crown) -> List<(Station, Mark)> {
  require crown <= @rate

  [@entry, @exit].flat_map(transition => [
    (transition.normal, Mark.normal_crown),
    (transition.level, Mark.level_crown),
    (transition.reverse_crown(crown, @rate), Mark.reverse_crown),
    (transition.full, Mark.full_super),
  ])
}

// Returns the station that's nearest to where the outside rises by the crown.
fn Transition.reverse_crown(self, crown: Crown, rate: Rate) -> Station {
  units = F64(@level.units) + F64(@full.units - @level.units) * crown / rate
  Length.units(units.round().to_int() else panic("it's between two stations"))
}
