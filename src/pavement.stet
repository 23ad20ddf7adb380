// A road seen in cross section: one slope on each side of the centerline.
//
// A slope is in percent, outward from the centerline, and is negative where the pavement falls.

// How steeply the unbanked road falls to each side.
pub type Crown = F64 where 0.0 <= it <= 20.0, "has to be from 0 to 20"

pub data Pavement { crown: Crown }

pub fn Pavement.slope(self) -> F64 { -@crown }
