// A road seen in cross section: one slope on each side of the centerline.
import ./bank { Crown }

pub data Pavement { crown: Crown }

pub fn Pavement.slope(self) -> F64 { -@crown }
