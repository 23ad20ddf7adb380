fn all_stations(spacing: Spacing, landmarks: [Station]) -> List<Station> {
  schedule = Schedule.new(spacing, landmarks)
  var stations: List<Station> = [schedule.first()]
  while schedule.after(stations[stations.size - 1]) is some(next) { stations.push(next) }
  stations
}

test "the stations are round ones, and aren't counted from the start of the road" {
  expect all_stations(20, [1012.5, 1065]) == [1012.5, 1020, 1040, 1060, 1065]
  expect all_stations(20, [-45, 5]) == [-45, -40, -20, 0, 5]
}

test "a landmark is staked once, whatever order it's given in" {
  expect all_stations(10, [30, 10, 0, 12.3456, 10]) == [0, 10, 12.3456, 20, 30]
}

test "a spacing that no float holds doesn't drift" {
  stations = all_stations(0.1, [0, 1000])
  expect stations.size == 10_001
  expect stations[7003] == 700.3
}

test "the largest spacing and stations don't overflow" {
  expect all_stations(1_000_000_000, [-1_000_000_000, 1_000_000_000]).size == 3
  expect all_stations(999_999_999, [999_999_999.5, 1_000_000_000]).size == 2
}

expect nearest_station(12.34567) == 12.3457
expect nearest_station(-0.00004) == 0
expect nearest_station(-1e9) == -1_000_000_000
