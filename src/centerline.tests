import ./mismatch { Kind, default_tolerances, outlines }

fn segment_from(start: Pose, station: F64, shape: Shape) -> Segment {
  piece = Piece { start, length: 100.0, shape }
  Segment {
    piece,
    start_station: station,
    end_station: station + 100.0,
    stated_end: piece.end().point,
  }
}

fn pose(north: F64, east: F64, degrees: F64) -> Pose {
  Pose { point: Point { north, east }, azimuth: degrees.to_radians() }
}

// Joins pieces of length 100 exactly, from station 1000.
fn chain(shapes: [Shape]) -> Centerline {
  var segments = List<Segment>(), start = pose(0.0, 0.0, 0.0)
  for i, shape in shapes {
    segment = segment_from(start, 1000.0 + 100.0 * F64(i), shape)
    start = segment.piece.end()
    segments.push(segment)
  }

  Centerline { segments }
}

// A line from station 0 to 100 that heads north from the origin, and then another line.
fn two_lines(second: Pose, station: F64 = 100.0) -> Centerline {
  first = segment_from(pose(0.0, 0.0, 0.0), 0.0, :line)
  Centerline { segments: [first, segment_from(second, station, :line)] }
}

fn problems(centerline: Centerline) -> List<(Kind, F64, F64)> {
  outlines(centerline.mismatches(default_tolerances))
}

test "a mismatch has its kind, station and size" {
  expect problems(two_lines(pose(100.03, 0.04, 0.0))) == [(:gap, 100.0, 0.05)]
  expect problems(two_lines(pose(100.0, 0.0, each(0.5, -0.5, 359.5)))) == [(:kink, 100.0, 0.5)]
  expect problems(two_lines(pose(100.0, 0.0, 0.0), each(98.0, 102.0)))
    == [(:station_jump, 100.0, 2.0)]
  expect problems(two_lines(pose(99.0, 0.0, 180.0))) == [(:gap, 100.0, 1.0), (:kink, 100.0, 180.0)]
}

test "a mismatch that's just at the tolerance is accepted" {
  expect problems(two_lines(pose(100.0, 0.005, 359.995))) == []
  expect problems(two_lines(pose(100.0, 0.00501, 0.0))) == [(:gap, 100.0, 0.00501)]
}

test "even the last piece has to reach its stated end" {
  segment = segment_from(pose(0.0, 0.0, 0.0), 0.0, :line)
  wrong = Segment { ..segment, stated_end: Point { north: 100.0, east: 0.25 } }
  expect problems(Centerline { segments: [wrong] }) == [(:missed_end, 100.0, 0.25)]
}

test "a joint's station is on the piece that starts there, even once it's rounded" {
  centerline = two_lines(pose(100.0, 0.004, 0.0), 100.00004)
  expect centerline.pose_at(99.9999).point.east == 0.0
  expect centerline.pose_at(100).point == Point { north: 100.0, east: 0.004 }
  expect centerline.pose_at(150).point.north.is_near(149.99996, 1e-9)
}

test "a station in a tolerated jump gets the end of the piece before it" {
  centerline = two_lines(pose(100.0, 0.0, 0.0), 100.004)
  expect problems(centerline) == []
  expect centerline.pose_at(100.003).point == Point { north: 100.0, east: 0.0 }
}

test "a smooth chain is accepted, and each joint is named" {
  centerline = chain([
    :line,
    :line,
    :arc(0.002),
    :arc(0.004),
    :arc(-0.004),
    :clothoid(-0.004, 0.0),
    :clothoid(0.0, 0.002),
    :arc(0.002),
    :line,
    :clothoid(0.0, 0.001),
    :line,
  ])

  expect problems(centerline) == []
  landmarks = centerline.landmarks()
  expect landmarks.map(landmark => landmark.label).join(" ") == "POT PC PCC PRC CS SS SC PT TS ST"
  for i, landmark in landmarks { expect F64(landmark.station) == 1100.0 + 100.0 * F64(i) }
}

fn curve_ends(centerline: Centerline) -> List<(Station, Station)> {
  centerline.curves().map(curve => (curve.start, curve.end))
}

test "each arc and spiral is a curve, however slight, unless it's straight at both ends" {
  expect curve_ends(chain([:line, :clothoid(0.0, 0.0), :clothoid(-0.0, -0.0)])) == []
  expect curve_ends(chain([:arc(-1e-9), :line, :clothoid(0.0, 1e-300), :clothoid(-0.002, 0.0)]))
    == [(1000, 1100), (1200, 1300), (1300, 1400)]
}

test "a curve ends where the next piece starts, even if the stations jump" {
  (next_start, end) = each((100.004, Station(100.004)), (99.996, 99.996), (100.00004, 100))
  arc = segment_from(pose(0.0, 0.0, 0.0), 0.0, :arc(0.002))
  centerline = Centerline { segments: [arc, segment_from(arc.piece.end(), next_start, :line)] }
  expect curve_ends(centerline) == [(0, end)]
}
