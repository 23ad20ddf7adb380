// A bank keeps one inside from end to end, so it leans any curve that turns the other way outward.
// That rejects the road if the bank is full there, and otherwise gets a warning.
import ./bank { Bank, Side }
import ./centerline { Centerline }
import ./mismatch { Tolerance, is_within }
import ./plan { Shape }
import ./stations { Station, nearest_station }

// This says again which way a piece turns, so that a slip in the code can't change it too.
pub spec fn turns_away_from(shape: Shape, side: Side) -> Bool {
  match shape {
    :line => false
    :arc(curvature) => if side is :left { curvature > 0.0 } else { curvature < 0.0 }
    :clothoid(first, last) => if side is :left { first + last > 0.0 } else { first + last < 0.0 }
  }
}

// The piece at `index` has more than `gap` of the stretch from `first` to `last`.
pub spec fn shares_more_than(
  centerline: Centerline,
  index: Int,
  first: Station,
  last: Station,
  gap: Tolerance,
) -> Bool {
  segment = centerline.segments.get(index) else return false
  next = centerline.segments.get(index + 1)?.start_station else segment.end_station
  start = max(first, nearest_station(segment.start_station))
  end = min(last, nearest_station(next))
  start < end and not is_within(F64(end - start), gap)
}

// From `first` to `last`, the bank leans the piece at `index` outward for more than `gap`.
spec fn leans_outward(
  bank: Bank,
  first: Station,
  last: Station,
  centerline: Centerline,
  index: Int,
  gap: Tolerance,
) -> Bool {
  segment = centerline.segments.get(index) else return false
  turns_away_from(segment.piece.shape, bank.inside)
    and shares_more_than(centerline, index, first, last, gap)
}

pub spec fn is_acceptable(bank: Bank, centerline: Centerline, gap: Tolerance) -> Bool {
  every i in 0..centerline.segments.size {
    not leans_outward(bank, bank.entry.full, bank.exit.full, centerline, i, gap)
  }
}

pub spec fn needs_warning(bank: Bank, centerline: Centerline, gap: Tolerance) -> Bool {
  any i in 0..centerline.segments.size {
    leans_outward(bank, bank.entry.normal, bank.exit.normal, centerline, i, gap)
  }
}

pub spec fn is_warning_of(text: Str, bank: Bank) -> Bool { text.starts_with(problem(bank)) }

fn problem(bank: Bank) -> Text { "line {bank.line}: <Superelevation> leans a curve outward" }
