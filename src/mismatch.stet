// The ways in which a road's pieces can fail to fit, and how much of each the user accepts.

pub type Tolerance = F64 where 0.0 <= it <= 1e9, "has to be from 0 to a billion"

// The gap is in the file's unit of length, the angle in degrees, and the grade in percent.
pub data Tolerances { gap: Tolerance, angle: Tolerance, grade: Tolerance }

pub type Kind = gap | kink | station_jump | missed_end | wrong_length | grade_break | overlap

pub data Mismatch { kind: Kind, station: F64, size: F64, allowed: F64 }

// Returns the mismatch if it's beyond what's allowed, and otherwise nothing.
pub fn check(kind: Kind, station: F64, size: F64, allowed: F64) -> List<Mismatch> {
  // Asking this way round also rejects a size that isn't a number.
  if size <= allowed { [] } else { [Mismatch { kind, station, size, allowed }] }
}
