fn all_stations(spacing: Spacing, landmarks: [Station]) -> List<Station> {
  stations_of(Schedule(spacing, landmarks, spacing, []))
}

// A road from station 0 to 90 with one curve, at a spacing of 20.
fn with_curve(start: Station, end: Station, curve_spacing: Spacing) -> List<Station> {
  stations_of(Schedule(20, [0, start, end, 90], curve_spacing, [Stretch { start, end }]))
}

fn stations_of(schedule: Schedule) -> List<Station> {
  var stations: List<Station> = [schedule.first()]
  while schedule.after(stations[stations.size - 1]) is some(next) { stations.push(next) }
  stations
}

test "the stations are round ones, and aren't counted from the start of the road" {
  expect all_stations(20, [1012.5, 1065]) == [1012.5, 1020, 1040, 1060, 1065]
  expect all_stations(20, [-45, 5]) == [-45, -40, -20, 0, 5]
}

test "a landmark is staked once, whatever order it's given in" {
  expect all_stations(10, [30, 10, 0, 12.3456, 10]) == [0, 10, 12.3456, 20, 30]
}

test "a spacing that no float holds doesn't drift" {
  stations = all_stations(0.1, [0, 1000])
  expect stations.size == 10_001
  expect stations[7003] == 700.3
}

test "the largest spacing and stations don't overflow" {
  expect all_stations(1_000_000_000, [-1_000_000_000, 1_000_000_000]).size == 3
  expect all_stations(999_999_999, [999_999_999.5, 1_000_000_000]).size == 2
}

test "a curve's multiples are counted from station 0, and stop at its ends" {
  expect with_curve(33, 62, 5) == [0, 20, 33, 35, 40, 45, 50, 55, 60, 62, 80, 90]
  expect with_curve(25, 35, 5) == [0, 20, 25, 30, 35, 40, 60, 80, 90]
  expect with_curve(41, 44, each(5, 1_000_000_000)) == [0, 20, 40, 41, 44, 60, 80, 90]
  expect with_curve(0, 0.0002, 0.0001) == [0, 0.0001, 0.0002, 20, 40, 60, 80, 90]
}

test "a curve whose ends round to the same station gains no stake" {
  expect with_curve(41, 41, 1) == [0, 20, 40, 41, 60, 80, 90]
}

test "a curve keeps the multiples of the usual spacing" {
  expect with_curve(33, 62, 15) == [0, 20, 33, 40, 45, 60, 62, 80, 90]
  expect with_curve(33, 62, 50) == [0, 20, 33, 40, 50, 60, 62, 80, 90]
}
