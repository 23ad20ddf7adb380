import ./bank { Transition }

// A right turn at 6%, each of whose transitions is 1 long.
fn bank_over(start: Station, end: Station) -> Bank {
  Bank {
    entry: Transition { normal: start, level: start + 1, full: start + 2 },
    exit: Transition { full: end - 2, level: end - 1, normal: end },
    rate: 6.0,
    inside: :right,
  }
}

fn left_slopes(banks: [Bank], stations: [Station]) -> List<F64> {
  pavement = Pavement(2.0, banks, [])
  stations.map(station => pavement.slope_at(station, :left))
}

test "the road has its crown wherever it isn't banked, whatever order the banks are in" {
  expect left_slopes([bank_over(50, 60), bank_over(10, 20)], [0, 15, 20.0001, 55, 70])
    == [-2.0, 6.0, -2.0, 6.0, -2.0]
}

test "in an overlap, the later bank governs from its start" {
  expect left_slopes([bank_over(15, 30), bank_over(0, 20)], [14.9999, 15, 16, 20])
    == [6.0, -2.0, 0.0, 6.0]
}

test "a bank governs again after those that are inside it" {
  banks = [bank_over(0, 100), bank_over(10, 14), bank_over(20, 24)]
  expect left_slopes(banks, [14, 14.0001, 21, 50, 101]) == [-2.0, 6.0, 0.0, 6.0, -2.0]
}
