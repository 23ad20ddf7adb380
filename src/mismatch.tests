// Helpers for the tests of each module that looks for mismatches.

// These are the command's own defaults.
pub const default_tolerances = Tolerances { gap: 0.005, angle: 0.01, grade: 0.01 }

pub fn outlines(mismatches: [Mismatch]) -> List<(Kind, F64, F64)> {
  mismatches.map(found => (found.kind, found.station, found.size))
}
