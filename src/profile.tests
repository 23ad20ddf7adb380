import ./mismatch { Kind, default_tolerances, outlines }

fn corner(station: F64, elevation: F64) -> Vertex { Vertex { station, elevation } }

fn curve(station: F64, elevation: F64, length_in: F64, length_out: F64) -> Vertex {
  Vertex { station, elevation, length_in, length_out }
}

// A slope of +3% up to station 200, and then one of -2%.
fn crest(length_in: F64, length_out: F64) -> Profile {
  top = curve(200.0, 106.0, length_in, length_out)
  Profile { vertices: [corner(0.0, 100.0), top, corner(400.0, 102.0)] }
}

fn problems(profile: Profile) -> List<(Kind, F64, F64)> {
  outlines(profile.mismatches(default_tolerances))
}

test "a symmetric curve follows the textbook's formula" {
  profile = crest(100.0, 100.0)
  x = F64(each(0..=200))
  expected = 103.0 + 0.03 * x + (-0.02 - 0.03) / (2.0 * 200.0) * x * x
  expect profile.elevation_at(100.0 + x).is_near(expected, 1e-9)
}

test "the slopes are straight outside the curve" {
  profile = crest(100.0, 100.0)
  for (station, elevation) in [(0.0, 100.0), (50.0, 101.5), (350.0, 103.0), (400.0, 102.0)] {
    expect profile.elevation_at(station).is_near(elevation, 1e-9)
  }
}

test "an unsymmetric curve is two symmetric ones, with vertices halfway along its sides" {
  halves = Profile {
    vertices: [
      corner(0.0, 100.0),
      curve(180.0, 105.4, 20.0, 20.0),
      curve(260.0, 104.8, 60.0, 60.0),
      corner(400.0, 102.0),
    ],
  }

  expect problems(halves) == []
  for step in 0..=400 {
    station = F64(step)
    expect crest(40.0, 120.0).elevation_at(station).is_near(halves.elevation_at(station), 1e-9)
  }
}

test "a change of grade needs a curve on both sides of its vertex" {
  expect problems(crest(0.0, each(0.0, 50.0))) == [(:grade_break, 200.0, 5.0)]
  expect problems(crest(50.0, 0.0)) == [(:grade_break, 200.0, 5.0)]
  expect crest(100.0, 100.0).mismatches(Tolerances { ..default_tolerances, grade: 0.0 }) == []
  expect crest(0.0, 0.0).mismatches(Tolerances { ..default_tolerances, grade: 5.01 }) == []
  expect problems(Profile { vertices: [corner(0.0, 1.0), corner(50.0, 2.0), corner(150.0, 4.0)] })
    == []
}

test "a curve can't run into its neighbor, or past the end of the profile" {
  vertices = [
    corner(0.0, 0.0),
    curve(100.0, 2.0, 60.0, 60.0),
    curve(200.0, 0.0, 50.0, 50.0),
    corner(300.0, 2.0),
  ]

  expect problems(Profile { vertices }) == [(:overlap, 150.0, 10.0)]
  expect problems(crest(201.0, 203.0)) == [(:overlap, -1.0, 1.0), (:overlap, 400.0, 3.0)]
  expect problems(crest(200.0, 200.0)) == []
}

test "the landmarks are the ends of curves, and bare vertices" {
  expect crest(40.0, 120.0).landmarks()
    == [Landmark { station: 160, label: "PVC" }, Landmark { station: 320, label: "PVT" }]
  expect crest(0.0, 0.0).landmarks() == [Landmark { station: 200, label: "PVI" }]
}

test "every vertex of a long profile has its landmark" {
  vertices = List.filled_by(50, i => corner(F64(10 * i), 0.0))
  expect Profile { vertices }.landmarks().map(landmark => F64(landmark.station))
    == List.filled_by(48, i => F64(10 * i + 10))
}

test "a curve that's too short to show in a table doesn't hide a grade break" {
  expect problems(crest(1e-12, each(1e-12, 50.0))) == [(:grade_break, 200.0, 5.0)]
  expect problems(crest(50.0, 0.00009)) == [(:grade_break, 200.0, 5.0)]
  expect crest(1e-12, 1e-12).landmarks() == [Landmark { station: 200, label: "PVI" }]
  expect problems(crest(0.0001, 0.0001)) == []
}
