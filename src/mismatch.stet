// The ways in which a road's pieces can fail to fit, and how much of each the user accepts.

pub type Tolerance = F64 where 0.0 <= it <= 1e9, "has to be from 0 to a billion"

// The gap is in the file's unit of length, the angle in degrees, and the grade in percent.
pub data Tolerances { gap: Tolerance, angle: Tolerance, grade: Tolerance }

// Each kind is limited by the tolerance for its quantity.
pub type Quantity = length | angle | grade

pub table Kind | quantity: Quantity | wording: Str {
  gap          | :length            | "the pieces miss each other"
  kink         | :angle             | "the pieces differ in direction"
  station_jump | :length            | "the stations jump"
  missed_end   | :length            | "the piece that ends here misses its own End point"
  wrong_length | :length            | "the pieces' total length differs from the alignment's"
  grade_break  | :grade             | "the grade changes, with no vertical curve,"
  overlap      | :length            | "a vertical curve overruns its neighbor in the profile"
}

pub data Mismatch { kind: Kind, station: F64, size: F64, allowed: F64 }

// Returns the mismatch if it's beyond what's allowed, and otherwise nothing.
pub fn check(kind: Kind, station: F64, size: F64, allowed: F64) -> List<Mismatch> {
  // Asking this way round also rejects a size that isn't a number.
  if size <= allowed { [] } else { [Mismatch { kind, station, size, allowed }] }
}

pub fn Mismatch.describe(self, length_unit: Str) -> Text {
  (unit, option) = match @kind.quantity {
    :length => (" {length_unit}", "--gap-tolerance")
    :angle => (" degrees", "--angle-tolerance")
    :grade => ("%", "--grade-tolerance")
  }

  size = "{figure(@size)}{unit}"
  limit = "{option} allows {figure(@allowed)}{unit}"
  "station {@station.round_to(4).to_fixed(4)}: {@kind.wording} by {size} ({limit})"
}

// Shows six places, or more for a number that would otherwise look like 0.
fn figure(amount: F64) -> Text {
  if amount < 1e-6 {
    amount.round_to(15).without_exponent()
  } else {
    amount.round_to(6).without_exponent()
  }
}

expect [0.0, 2.5e-9, 0.0500000001, 180.0].map(figure) == ["0", "0.0000000025", "0.05", "180"]
