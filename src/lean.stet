// A bank keeps one inside from end to end, so it leans any curve that turns the other way outward.
// That rejects the road if the bank is full there, and otherwise gets a warning.
import ./bank { Bank }
import ./centerline { Centerline }
import ./mismatch { Mismatch, Tolerance, check, is_within }
import ./plan { Shape, Side }
import ./stations { Station, nearest_station }

pub fn mismatches(banks: [Bank], centerline: Centerline, gap: Tolerance) -> List<Mismatch> {
  claim result.is_empty() == every bank in banks { has_no_opposed_full_bank(bank, centerline, gap) }
  claim are_listed_in(result, banks, centerline, gap)

  var found = List<Mismatch>()
  for bank in banks {
    mismatch = first_opposed(bank, bank.entry.full, bank.exit.full, centerline, gap) else continue
    found.push(mismatch)
  }

  found
}

// Returns the station where any part of the bank begins to lean a curve outward.
pub fn first_lean(bank: Bank, centerline: Centerline, gap: Tolerance) -> Station? {
  claim (result is not none) == needs_warning(bank, centerline, gap)

  nearest_station((try first_opposed(bank, bank.start(), bank.end(), centerline, gap)).station)
}

// Returns a mismatch for the first piece that turns away from the bank's inside, and has more than
// `gap` of the stretch from `first` to `last`.
fn first_opposed(
  bank: Bank,
  first: Station,
  last: Station,
  centerline: Centerline,
  gap: Tolerance,
) -> Mismatch? {
  claim (result is none) == every i in 0..centerline.segments.size {
    not leans_outward(bank, first, last, centerline, i, gap)
  }

  claim if result is some(mismatch) {
    mismatch.kind is :opposed_bank and mismatch.line == bank.line
  }

  // Only the pieces under the bank are looked at, so that a road with many of both stays quick.
  for i in centerline.index_at(first)..centerline.index_at(last) + 1 {
    if centerline.segments[i].piece.shape.inside() is some(inside) and inside != bank.inside {
      piece = centerline.stretch(i)
      start = max(first, piece.start)
      end = min(last, piece.end)
      if end <= start { continue }
      found = check(:opposed_bank, F64(start), F64(end - start), gap, bank.line)
      if not found.is_empty() { return found[0] }
    }
  }

  none
}

// This says again which way a piece turns, so that a slip in the code can't change it too.
pub spec fn turns_away_from(shape: Shape, side: Side) -> Bool {
  match shape {
    :line => false
    :arc(curvature) => if side is :left { curvature > 0.0 } else { curvature < 0.0 }
    :clothoid(first, last) => if side is :left { first + last > 0.0 } else { first + last < 0.0 }
  }
}

// The piece at `index` has more than `gap` of the stretch from `first` to `last`.
pub spec fn shares_more_than(
  centerline: Centerline,
  index: Int,
  first: Station,
  last: Station,
  gap: Tolerance,
) -> Bool {
  segment = centerline.segments.get(index) else return false
  next = centerline.segments.get(index + 1)?.start_station else segment.end_station
  start = max(first, nearest_station(segment.start_station))
  end = min(last, nearest_station(next))
  start < end and not is_within(F64(end - start), gap)
}

// From `first` to `last`, the bank leans the piece at `index` outward for more than `gap`.
spec fn leans_outward(
  bank: Bank,
  first: Station,
  last: Station,
  centerline: Centerline,
  index: Int,
  gap: Tolerance,
) -> Bool {
  segment = centerline.segments.get(index) else return false
  turns_away_from(segment.piece.shape, bank.inside)
    and shares_more_than(centerline, index, first, last, gap)
}

pub spec fn has_no_opposed_full_bank(bank: Bank, centerline: Centerline, gap: Tolerance) -> Bool {
  every i in 0..centerline.segments.size {
    not leans_outward(bank, bank.entry.full, bank.exit.full, centerline, i, gap)
  }
}

pub spec fn needs_warning(bank: Bank, centerline: Centerline, gap: Tolerance) -> Bool {
  any i in 0..centerline.segments.size {
    leans_outward(bank, bank.entry.normal, bank.exit.normal, centerline, i, gap)
  }
}

pub spec fn are_listed_in(
  found: [Mismatch],
  banks: [Bank],
  centerline: Centerline,
  gap: Tolerance,
) -> Bool {
  every bank in banks {
    has_no_opposed_full_bank(bank, centerline, gap) or any mismatch in found {
      mismatch.kind is :opposed_bank and mismatch.line == bank.line
    }
  }
}
