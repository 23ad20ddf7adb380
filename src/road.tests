import ./landxml
import ./mismatch { default_tolerances, outlines }
import ./samples { profile_of, straight_road }
import ./warnings { unchecked_length }

pub fn read(text: Str) -> Road {
  Road(landxml.read(text, landxml.Choice {}), default_tolerances)
}

test "a stake is beside the centerline, at the centerline's elevation" {
  road = read(straight_road(profile_of("<PVI>1005 10</PVI><PVI>1105 12</PVI>")))
  stake = road.stake(1030, 3.5)
  expect stake.point.distance_to(Point { north: 496.5, east: 225.0 }) <= 1e-9
  expect stake.elevation == 10.5
  expect warnings.for_road(road) == [unchecked_length("100.0000 m")]
}

test "a rejection lists the mismatches of the plan and the profile, in order of station" {
  text = straight_road(profile_of("<PVI>1005 10</PVI><PVI>1055 11</PVI><PVI>1105 11</PVI>"))
  _ = read(text.replace("<Line>", "<Line length='101'>")) catch Rejected(rejected) {
    expect outlines(rejected.mismatches)
      == [(:grade_break, 1055.0, 2.0), (:missed_end, 1106.0, 1.0)]
    return
  }

  expect false
}

test "an elevation is never guessed beyond the profile and the tolerance" {
  road = read(straight_road(profile_of("<PVI>1005.004 10</PVI><PVI>1050 10</PVI>")))
  expect road.elevation_at(1005) == 10.0
  expect road.elevation_at(1050.005) == 10.0
  expect road.elevation_at(1050.0051) is none
  expect warnings.for_road(road) == [
    unchecked_length("100.0000 m"),
    "the profile only covers stations 1005.0040 to 1050.0000, so other elevations are left empty",
  ]
}

test "an elevation is never guessed before the profile starts" {
  road = read(straight_road(profile_of("<PVI>1060 10</PVI><PVI>1104.996 10</PVI>")))
  expect road.elevation_at(each(1005, 1059, 1059.9949)) is none
  expect road.elevation_at(1059.995) == 10.0
  expect road.elevation_at(1105) == 10.0
  expect warnings.for_road(road) == [
    unchecked_length("100.0000 m"),
    "the profile only covers stations 1060.0000 to 1104.9960, so other elevations are left empty",
  ]
}

test "a profile that's wholly off the road gives no elevation, and a warning" {
  (first, last) = each((0, 1000), (1110, 2000))
  road = read(straight_road(profile_of("<PVI>{first} 10</PVI><PVI>{last} 10</PVI>")))
  expect road.stake(each(1005, 1050, 1105), 0).elevation is none
  expect warnings.for_road(road) == [
    unchecked_length("100.0000 m"),
    "the profile only covers stations {first}.0000 to {last}.0000, so other elevations are left empty",
  ]
}

test "landmarks can share a station, and those off the road are left out" {
  points = "<PVI>0 1</PVI><ParaCurve length='200'>1005 2</ParaCurve><PVI>2000 1</PVI>"
  expect read(straight_road(profile_of(points))).labels()
    == Map.of_pairs([(1005, ["BEGIN"]), (1105, ["END", "PVT"])])
}

test "both ends are named, even if they round to the same station" {
  text = straight_road().replace("1005", "0.00005").replace("500 300", "500 200.0000996")
  expect read(text).labels() == Map.of_pairs([(0.0001, ["BEGIN", "END"])])
}
