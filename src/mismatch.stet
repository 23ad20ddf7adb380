// The ways in which a road's pieces can fail to fit, and how much of each the user accepts.
import ./wording { at_line }

pub type Tolerance = F64 where 0.0 <= it <= 1e9, "has to be from 0 to a billion"

// The gap is in the file's unit of length, the angle in degrees, and the grade in percent.
pub data Tolerances { gap: Tolerance, angle: Tolerance, grade: Tolerance }

// Each kind is limited by the tolerance for its quantity.
pub type Quantity = length | angle | grade

pub table Kind | quantity: Quantity | wording: Str {
  gap          | :length            | "the pieces miss each other"
  kink         | :angle             | "the pieces differ in direction"
  station_jump | :length            | "the stations jump"
  missed_end   | :length            | "the piece that ends here misses its own End point"
  wrong_length | :length            | "the pieces' total length differs from the alignment's"
  grade_break  | :grade             | "the grade changes, with no vertical curve,"
  overlap      | :length            | "a vertical curve overruns its neighbor in the profile"
  bank_overlap | :length            | "the <Superelevation> that begins here overlaps another"
  opposed_bank | :length            | "the <Superelevation> would lean a reverse curve outward, since its full bank overlaps it"
}

// It has a line in the file if one element is to blame.
pub data Mismatch { kind: Kind, station: F64, size: F64, allowed: F64, line: Int? = none }

// Sizes are judged to six places, so that the floats' own error can't reject a mismatch that equals
// its tolerance. A size that isn't a number is never within one.
pub spec fn is_within(size: F64, allowed: F64) -> Bool { size.round_to(6) <= allowed }

// Judging to six places never moves a verdict by more than a millionth.
pub proof fn rounding_is_harmless(size: F64, allowed: Tolerance) {
  claim if size > allowed + 1e-6 { not is_within(size, allowed) }
  claim if 0.0 <= size < allowed - 1e-6 { is_within(size, allowed) }
}

// An allowance of up to ten tolerances is rounded too, and its floats can be coarser.
pub proof fn rounding_an_allowance_is_harmless(size: F64, allowed: F64) {
  require 0.0 <= allowed <= 1e10

  claim if is_within(size, allowed.round_to(6)) { size <= allowed + 0.00001 }

  prove allowed.round_to(6) <= allowed + 0.000004
}

// The size is within what's allowed, or else `found` has it, with its kind and station.
pub spec fn is_within_or_listed(
  found: [Mismatch],
  kind: Kind,
  station: F64,
  size: F64,
  allowed: F64,
) -> Bool {
  is_within(size, allowed) or any mismatch in found {
    identical(mismatch, Mismatch { kind, station, size: size.round_to(6), allowed })
  }
}

// Returns the mismatch if it's beyond what's allowed, and otherwise nothing.
pub fn check(
  kind: Kind,
  station: F64,
  size: F64,
  allowed: F64,
  line: Int? = none,
) -> List<Mismatch> {
  claim result.is_empty() == is_within(size, allowed)
  claim every found in result {
    identical(found, Mismatch { kind, station, size: size.round_to(6), allowed, line })
  }

  claim if line is none { is_within_or_listed(result, kind, station, size, allowed) }

  rounded = size.round_to(6)
  if rounded <= allowed { [] } else { [Mismatch { kind, station, size: rounded, allowed, line }] }
}

pub fn Mismatch.describe(self, length_unit: Str) -> Text {
  (unit, option) = match @kind.quantity {
    :length => (" {length_unit}", "--gap-tolerance")
    :angle => (" degrees", "--angle-tolerance")
    :grade => ("%", "--grade-tolerance")
  }

  size = "{@size.without_exponent()}{unit}"
  limit = "{option} allows {@allowed.without_exponent()}{unit}"
  problem = "station {@station.round_to(4).to_fixed(4)}: {@kind.wording} by {size} ({limit})"
  if @line is some(line) { at_line(line, problem) } else { problem }
}
