// One banked curve, which LandXML calls a Superelevation. The road tilts about its centerline.
//
// A slope is in percent, outward from the centerline, and is negative where the pavement falls.
import ./stations { Station }

// How steeply the unbanked road falls to each side.
pub type Crown = F64 where 0.0 <= it <= 20.0, "has to be from 0 to 20"

// How steeply the outside rises where the road is fully banked.
pub type Rate = F64 where 0.0 < it <= 20.0

// These are as seen when facing higher stations.
pub type Side = left | right

// The stations at one end of a bank where its outside falls by the crown, is level, and rises by
// the full rate.
pub data Transition { normal: Station, level: Station, full: Station }

pub fn are_in_order(entry: Transition, exit: Transition) -> Bool {
  entry.normal < entry.level < entry.full <= exit.full < exit.level < exit.normal
}

pub data Bank { entry: Transition, exit: Transition, rate: Rate, inside: Side }
  where are_in_order(entry, exit)

pub fn Bank.start(self) -> Station { @entry.normal }

pub fn Bank.end(self) -> Station { @exit.normal }

pub fn Bank.covers(self, station: Station) -> Bool { @start() <= station <= @end() }

pub fn Bank.slope_at(self, station: Station, side: Side, crown: Crown) -> F64 {
  require @covers(station)

  outside = @outside_slope(station, crown)
  if side == @inside { -max(crown, outside) } else { outside }
}

fn Bank.outside_slope(self, station: Station, crown: Crown) -> F64 {
  if station < @entry.level {
    -crown * progress(@entry.level, @entry.normal, station)
  } else if station < @entry.full {
    @rate * progress(@entry.level, @entry.full, station)
  } else if station <= @exit.full {
    @rate
  } else if station <= @exit.level {
    @rate * progress(@exit.level, @exit.full, station)
  } else {
    -crown * progress(@exit.level, @exit.normal, station)
  }
}

// This changes steadily from 0 at `from` to 1 at `to`.
fn progress(from: Station, to: Station, station: Station) -> F64 {
  F64((station.units - from.units).abs()) / F64((to.units - from.units).abs())
}
