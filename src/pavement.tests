import ./bank { Transition }
import ./mismatch { default_tolerances }
import ./warnings

// A right turn at 6%, each of whose transitions is 1 long.
fn bank_over(start: Station, end: Station) -> Bank {
  Bank {
    entry: Transition { normal: start, level: start + 1, full: start + 2 },
    exit: Transition { full: end - 2, level: end - 1, normal: end },
    rate: 6.0,
    inside: :right,
    line: 1,
  }
}

fn left_slopes(banks: [Bank], stations: [Station]) -> List<F64> {
  pavement = Pavement(2.0, banks, [])
  stations.map(station => pavement.slope_at(station, :left))
}

test "the road has its crown wherever it isn't banked, whatever order the banks are in" {
  expect left_slopes([bank_over(50, 60), bank_over(10, 20)], [0, 15, 20.0001, 55, 70])
    == [-2.0, 6.0, -2.0, 6.0, -2.0]
}

test "in an overlap, the later bank governs from its start" {
  expect left_slopes([bank_over(15, 30), bank_over(0, 20)], [14.9999, 15, 16, 20])
    == [6.0, -2.0, 0.0, 6.0]
}

test "a bank governs again after those that are inside it" {
  banks = [bank_over(0, 100), bank_over(10, 14), bank_over(20, 24)]
  expect left_slopes(banks, [14, 14.0001, 21, 50, 101]) == [-2.0, 6.0, 0.0, 6.0, -2.0]
}

fn overlaps(banks: [Bank]) -> List<(F64, F64)> {
  Pavement(2.0, banks, []).mismatches(default_tolerances).map(found => (found.station, found.size))
}

test "banks may overlap by the gap tolerance, at any station" {
  joint: Station = each(-999_999_000.0003, 0, 100, 999_999_000.0007)
  earlier = bank_over(joint - 100, joint)
  expect overlaps([bank_over(joint - 0.005, joint + 100), earlier]) == []
  expect overlaps([bank_over(joint - 0.0051, joint + 100), earlier])
    == [(F64(joint - 0.0051), 0.0051)]
}

test "every pair that overlaps is listed, with the length that they share" {
  expect overlaps([bank_over(0, 100), bank_over(10, 20), bank_over(50, 130), bank_over(95, 200)])
    == [(10.0, 10.0), (50.0, 50.0), (95.0, 5.0), (95.0, 35.0)]
  expect overlaps([bank_over(0, 100), bank_over(0, 100)]) == [(0.0, 100.0)]
}

test "of two banks that begin together, the last in the file governs, with a warning" {
  pavement = Pavement(2.0, [bank_over(0, 10), Bank { ..bank_over(0, 10), rate: 4.0 }], [])
  expect pavement.slope_at(5, :left) == 4.0
  expect warnings.about_pavement(pavement) == [
    "station 0.0000: more than one <Superelevation> begins here, and the last in the file governs",
  ]
}

fn points(crown: Crown, banks: [Bank]) -> Text {
  Pavement(crown, banks, [])
    .landmarks()
    .map(point => "{F64(point.station)} {point.label}")
    .join(", ")
}

test "an RC is at the nearest station, which can be an LC's or an FS's" {
  banks = [bank_over(-5, 5)]
  expect points(4.0, banks) == "-5 NC, -4 LC, -3.3333 RC, -3 FS, 3 FS, 3.3333 RC, 4 LC, 5 NC"
  expect points(2.0, banks) == "-5 NC, -4 LC, -3.6667 RC, -3 FS, 3 FS, 3.6667 RC, 4 LC, 5 NC"
  expect points(0.0, banks) == "-5 NC, -4 LC, -4 RC, -3 FS, 3 FS, 4 LC, 4 RC, 5 NC"
  expect points(6.0, banks) == "-5 NC, -4 LC, -3 RC, -3 FS, 3 RC, 3 FS, 4 LC, 5 NC"
}

test "the names at one station are in order and once each, even from different banks" {
  expect points(3.0, [bank_over(0, 4), bank_over(2, 6)])
    == "0 NC, 1 LC, 1.5 RC, 2 NC, 2 FS, 2.5 RC, 3 LC, 3.5 RC, 4 NC, 4 FS, 4.5 RC, 5 LC, 6 NC"
}
